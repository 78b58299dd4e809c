.die { display: block; width: 100%; height: auto; }
rect { fill: var(--die, #fffaf0); }
circle { fill: var(--pip, var(--ink)); }

/* A light theme's background is as pale as a die. */
@media (forced-colors: active) {
  .die { overflow: visible; }
  rect { stroke: var(--ink); stroke-width: 2; }
}
