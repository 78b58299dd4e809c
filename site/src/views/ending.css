.ending {
  display: grid;
  gap: 0.7rem;
  padding: 1.1rem;
  border-radius: 18px;
  background: var(--panel);
  animation: arrive 0.5s ease-out;
}

h2, p { margin: 0; text-align: center; }
h2 { font-size: 1.7rem; outline: none; }
.summary { font-size: 1rem; line-height: 1.4; text-wrap: balance; }

.stars { display: flex; justify-content: center; gap: 0.4rem; color: #465080; }
.stars :global(svg) { display: block; width: 1.9rem; height: 1.9rem; fill: currentColor; }
.earned { color: var(--gold); }

.cuts { display: grid; gap: 0.5rem; }

.cut {
  display: grid;
  grid-template-columns: 1fr auto;
  gap: 0.45rem;
  padding: 0.6rem 0.8rem 0.7rem;
  border: 2px solid #ffffff1c;
  border-radius: var(--radius);
  color: var(--haze);
  text-align: start;
}

.cut[aria-pressed="true"] { border-color: var(--gold); color: var(--gold); }
.cut small { color: var(--haze); }

.tally { grid-column: 1 / -1; display: flex; flex-wrap: wrap; gap: 6px; }
.tally span { display: flex; gap: 1px; }
i { box-sizing: border-box; width: 12px; height: 12px; border: 1.5px solid; border-radius: 3px; }
.placed { background: currentColor; }

.again { display: grid; grid-template-columns: 1fr 1fr; gap: 0.6rem; }
.again button { min-height: 2.75rem; }

@keyframes arrive { from { opacity: 0; translate: 0 1rem; } }

:global(.compact) .ending { display: flex; flex-wrap: wrap; align-items: center; justify-content: center; gap: 0.25rem 0.6rem; padding: 0.4rem; border-radius: 12px; }
:global(.compact) .summary, :global(.compact) .cuts, :global(.compact) .again { width: 100%; }
:global(.compact) h2 { font-size: 1.3rem; line-height: 1.1; }
:global(.compact) .summary { font-size: 0.8rem; line-height: 1.2; }
:global(.compact) .stars :global(svg) { width: 1.3rem; height: 1.3rem; }
:global(.compact) .cuts { gap: 0.25rem; }
:global(.compact) .cut { gap: 0.1rem; padding: 0.1rem 0.6rem 0.25rem; font-size: 0.85rem; line-height: 1.1; }
:global(.compact) .tally { gap: 2px 4px; }
:global(.compact) i { width: 8px; height: 8px; border-width: 1px; border-radius: 2px; }
:global(.compact) .again button { min-height: 2.4rem; padding-block: 0; }

@media (forced-colors: active) {
  .stars :not(.earned) > :global(svg) { fill: none; }
  .cut { forced-color-adjust: none; border-color: ButtonText; background: ButtonFace; color: ButtonText; }
  .cut[aria-pressed="true"] { border-color: Highlight; background: Highlight; color: HighlightText; }
  .cut small { color: inherit; }
}
