.picker { display: grid; gap: 0.7rem; }
h2, h3, p { margin: 0; }
h2 { font-size: 1.6rem; }

.level {
  display: grid;
  justify-content: start;
  gap: 0.1rem;
  padding: 0.7rem 1rem;
  border: 2px solid #ffffff1c;
  border-radius: var(--radius);
  text-align: start;
}

.level:hover { border-color: var(--gold); }
strong { color: var(--gold); font: 700 1.25rem var(--font-heading); }
p, small { color: var(--haze); }

.keep { display: grid; gap: 0.5rem; margin-top: 0.2rem; padding-top: 0.6rem; border-top: 2px solid #ffffff38; }
h3 { font: 700 1.15rem var(--font-heading); }

.picker.tight { gap: 0.5rem; }
.tight .level { gap: 0; padding: 0.4rem 0.7rem; }
.tight p, .tight span { font-size: 0.875rem; }
.tight small { font-size: 0.8rem; }
