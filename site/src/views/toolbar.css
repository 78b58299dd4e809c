.toolbar { display: flex; flex-wrap: wrap; margin-inline: -0.5rem; }
button { padding-inline: 0.55rem; color: var(--haze); }
button:not(:hover) { background: none; }

/* Here the page has no margin to reach into. */
:global(.compact) .toolbar { margin: 0; }

/* A touch screen's larger words wouldn't fit on one line of the narrow panel. */
:global(.snug) .toolbar:not(.icons-only) button { padding-inline: 0.45rem; font-size: 0.875rem; }

/* The words are left for screen readers. */
.icons-only span { position: absolute; width: 1px; height: 1px; overflow: hidden; clip-path: inset(50%); }

:global(.squat) button { min-height: 1.9rem; padding-block: 0; }

@media (forced-colors: active) {
  button[aria-pressed="true"] { background: Highlight; color: HighlightText; }
}
