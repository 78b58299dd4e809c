.help { display: grid; gap: 0.8rem; }
h2, h3, p, ul { margin: 0; }
h2 { font-size: 1.6rem; outline: none; }
ul { display: grid; gap: 0.4rem; padding-left: 1.1rem; }
strong { color: var(--gold); }
.story { color: var(--haze); font: italic 1.1rem / 1.35 var(--font-heading); }

.examples { display: grid; grid-template-columns: auto 1fr; align-items: center; gap: 0.4rem 0.8rem; }
.dice { display: flex; gap: 3px; }
.dice span { width: 1.4rem; }
