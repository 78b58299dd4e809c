.toolbar { display: flex; margin-inline: -0.5rem; }
button { padding-inline: 0.55rem; color: var(--haze); }
button:not(:hover) { background: none; }

/* On a phone only the icons show, and the words are left for screen readers. */
@media (max-width: 40rem) {
  .toolbar { margin: 0; }
  .toolbar span { position: absolute; width: 1px; height: 1px; overflow: hidden; clip-path: inset(50%); }
}

@media ((orientation: portrait) or (width < 40rem)) and (max-height: 50rem) {
  button { min-height: 1.9rem; padding-block: 0; }
}

@media (forced-colors: active) {
  button[aria-pressed="true"] { background: Highlight; color: HighlightText; }
}
