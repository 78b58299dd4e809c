.toolbar { display: flex; flex-wrap: wrap; margin-inline: -0.5rem; }
button { padding-inline: 0.55rem; color: var(--haze); }
button:not(:hover) { background: none; }

/* Here the page has no margin to reach into. */
@media (orientation: portrait), (max-height: 32rem), (width < 54rem) {
  .toolbar { margin: 0; }
}

/* A touch screen's larger words wouldn't fit on one line of the narrow panel. */
@media (orientation: landscape) and (width > 40rem) and ((max-height: 32rem) or (width < 54rem)) {
  button { padding-inline: 0.45rem; font-size: 0.875rem; }
}

/* On a phone only the icons show, and the words are left for screen readers. */
@media (max-width: 40rem) {
  .toolbar span { position: absolute; width: 1px; height: 1px; overflow: hidden; clip-path: inset(50%); }
}

@media ((orientation: portrait) or (width < 40rem)) and (max-height: 50rem) {
  button { min-height: 1.9rem; padding-block: 0; }
}

@media (forced-colors: active) {
  button[aria-pressed="true"] { background: Highlight; color: HighlightText; }
}
