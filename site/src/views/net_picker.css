.picker { display: grid; gap: 0.7rem; }
h2, p { margin: 0; }
h2 { font-size: 1.6rem; }

.level {
  display: grid;
  justify-content: start;
  gap: 0.1rem;
  padding: 0.7rem 1rem;
  border: 2px solid #ffffff1c;
  border-radius: var(--radius);
  text-align: start;
}

.level:hover { border-color: var(--gold); }
strong { color: var(--gold); font: 700 1.25rem var(--font-heading); }
p, small { color: var(--haze); }
