.tag {
  position: absolute;
  translate: -50% -50%;
  display: flex;
  flex-direction: column;
  align-items: center;
  justify-content: center;
  gap: calc(3 * var(--unit));
  min-width: 0;
  min-height: 0;
  padding: 0;
  border: 0;
  border-radius: calc(11 * var(--unit));
  background: var(--paper);
  color: var(--ink);
  box-shadow: 0 calc(3 * var(--unit)) 0 #0007;
  transition: scale 0.2s, background-color 0.2s, box-shadow 0.2s;
}

.need {
  font: 700 calc(22 * var(--unit)) / 1 var(--font-sans);
  letter-spacing: -0.02em;
  word-spacing: -0.08em;
  white-space: nowrap;
}

.slots { display: flex; gap: calc(4 * var(--unit)); }

.slot {
  width: calc(30 * var(--unit));
  height: calc(30 * var(--unit));
  border-radius: 20%;
  background: #3a24101c;
  box-shadow: inset 0 0 0 calc(1.5 * var(--unit)) #3a241045;
}

.forced { --die: transparent; --pip: #3a241070; }
.filled { --die: #a8321e; --pip: #fff; animation: land 0.3s ease-out; }

.tag:hover, .tag:focus-visible { scale: 1.08; }
.tag.aimed { scale: 1.25; }
.unfit { background: #a9a697; }

.fits {
  background: var(--glow);
  box-shadow: 0 0 0 calc(3 * var(--unit)) #fff, 0 0 calc(26 * var(--unit)) var(--glow);
}

.tag.chalked::after {
  content: "";
  position: absolute;
  inset: calc(-9 * var(--unit));
  border: calc(4 * var(--unit)) dashed var(--chalk);
  border-radius: calc(18 * var(--unit));
  pointer-events: none;
}

.tag.eyed::before {
  content: "";
  position: absolute;
  inset: calc(-4 * var(--unit));
  border: calc(6 * var(--unit)) solid var(--torch);
  border-radius: calc(14 * var(--unit));
  pointer-events: none;
}

.tag.slack:not(.over) { scale: 0.8; filter: brightness(0.6); }

.tag.broken { scale: 0.72; background: transparent; box-shadow: none; }
.broken .need { display: none; }
.broken .filled { --die: #0d1426; --pip: #aab4d4; }

.tag.over:not(.shown, .broken) { scale: 0.85; }
.tag.over:not(.shown, .broken, .tarred) { background: #8e94a3; }

.tag.shown {
  scale: 1;
  background: var(--gold);
  box-shadow: 0 0 0 calc(3 * var(--unit)) #fff, 0 0 calc(30 * var(--unit)) var(--gold);
}

.shown .need { display: block; }
.shown .filled { --die: #a8321e; --pip: #fff; }

.tag.tarred { background: var(--tar); color: #fff; }
.tag.tarred:not(.shown) { box-shadow: 0 0 0 calc(2.5 * var(--unit)) #b9b3d6; }
.tag.tarred.shown { color: var(--gold); box-shadow: 0 0 0 calc(5 * var(--unit)) var(--gold), 0 0 calc(30 * var(--unit)) var(--gold); }
.crossed { background: #ffffff24; box-shadow: none; }
.crossed :global(svg) { display: block; width: 100%; height: 100%; stroke-width: 3.5; }

@keyframes land { from { scale: 2.2; opacity: 0; } }

@media (forced-colors: active) {
  .tag { outline-color: #fff; }
  .slot:not(.filled, .crossed) { box-shadow: inset 0 0 0 max(1px, 2.5 * var(--unit)) var(--ink); }
  .forced { --pip: var(--ink); }
  .tag.slack:not(.over) { filter: brightness(0.78); }
}
