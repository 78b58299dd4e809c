.die { display: block; width: 100%; height: auto; }
rect { fill: var(--die, #fffaf0); }
circle { fill: var(--pip, var(--ink)); }
