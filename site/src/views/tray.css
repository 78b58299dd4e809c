.tray {
  display: grid;
  gap: 0.9rem;
  padding: 1.1rem;
  border-radius: 18px;
  background: var(--panel);
}

p { margin: 0; text-align: center; }

.bites {
  color: var(--haze);
  font-size: 0.8rem;
  font-weight: 600;
  letter-spacing: 0.08em;
  text-transform: uppercase;
}

.advice { min-height: 4.2em; display: grid; place-items: center; font-size: 1rem; line-height: 1.4; }
.throws { display: grid; grid-template-columns: 1fr 1fr; gap: 0.6rem; }
.throws button { min-height: 2.75rem; white-space: nowrap; }

:global(.compact) .tray { grid-template: "bites throws" "hand throws" "advice advice" / minmax(0, 1fr) auto; gap: 0.3rem 0.6rem; padding: 0.5rem 0.5rem 0.25rem; }
:global(.compact) .bites { grid-area: bites; font-size: 0.7rem; }
:global(.compact) .throws { grid-area: throws; grid-template-columns: 1fr; gap: 0.35rem; }
:global(.compact) .throws button { min-height: 2.4rem; padding-block: 0; }
:global(.compact) .advice { grid-area: advice; min-height: 2.5em; font-size: 0.85rem; line-height: 1.25; }

:global(.squat) .tray { gap: 0.15rem 0.6rem; padding: 0.3rem 0.4rem 0.1rem; border-radius: 12px; }
:global(.squat) .bites { line-height: 1.2; }
:global(.squat) .throws { gap: 0.25rem; }
:global(.squat) .throws button { min-height: 2.15rem; }
:global(.squat) .advice { font-size: 0.8rem; }
