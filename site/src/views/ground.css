.grass { fill: none; stroke: #7fb8a82b; stroke-width: 2.5; stroke-linecap: round; }

/* The moonlight would spill over the theme's own background. */
@media (forced-colors: active) {
  ellipse, .grass { display: none; }
}
