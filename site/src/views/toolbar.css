.toolbar { display: flex; margin-inline: -0.5rem; }
button { padding-inline: 0.55rem; color: var(--haze); }
button:not(:hover) { background: none; }
