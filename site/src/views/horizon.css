.horizon { grid-area: horizon; position: relative; z-index: 1; overflow: hidden; border-radius: 18px; }
svg { display: block; width: 100%; }

p {
  position: absolute;
  inset: 0.55rem 0.9rem auto;
  display: flex;
  align-items: baseline;
  justify-content: space-between;
  margin: 0;
  color: #fff;
  font-family: var(--font-heading);
  text-shadow: 0 1px 3px #000a;
}

strong { font-size: 1.25rem; }
span { font-size: 0.95rem; font-style: italic; }

.shadow { fill: #080b18; }
.branches { fill: none; stroke: #080b18; stroke-width: 4; stroke-linecap: round; stroke-linejoin: round; }
.thin { stroke-width: 2; }
.step { fill: #3a4470; }
.trodden { fill: #ff9d3c; }

.hunters, .dawn { transition: translate 0.9s ease-in-out, opacity 0.9s; }
.flicker { animation: flicker 0.3s infinite alternate; }

@keyframes flicker { to { opacity: 0.55; } }

:global(.compact) .horizon { border-radius: 12px; background: var(--panel); }
:global(.compact) svg { width: auto; height: 2.6rem; margin-left: auto; mask: linear-gradient(90deg, #0000, #000 18%); }
:global(.compact) p { inset: 0 auto 0 0.7rem; flex-direction: column; justify-content: center; line-height: 1.15; }
:global(.compact) strong { font-size: 1.1rem; }
:global(.compact) span { font-size: 0.85rem; }

:global(.squat) svg { height: 2.9rem; }
:global(.squat) span { font-size: 0.8rem; white-space: nowrap; }
