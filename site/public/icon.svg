<svg xmlns="http://www.w3.org/2000/svg" viewBox="0 0 32 32">
  <circle cx="16" cy="16" r="16" fill="#bd5a1e"/>
  <rect x="6" y="6" width="20" height="20" rx="6" fill="#f6bb55"/>
  <g fill="#3a1c10"><circle cx="11.5" cy="13" r="2"/><circle cx="20.5" cy="13" r="2"/><path d="M12 18h8l-4 5z"/></g>
</svg>
