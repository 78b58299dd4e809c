.tray {
  display: grid;
  gap: 0.9rem;
  padding: 1.1rem;
  border-radius: 18px;
  background: var(--panel);
}

p { margin: 0; text-align: center; }

.bites {
  color: var(--haze);
  font-size: 0.8rem;
  font-weight: 600;
  letter-spacing: 0.08em;
  text-transform: uppercase;
}

.hand { display: flex; justify-content: center; gap: 1.1rem; --side: 4.75rem; }

.rolled, .gap {
  box-sizing: border-box;
  width: var(--side);
  height: var(--side);
  padding: 0;
  border-radius: 20%;
}

.gap { border: 2px dashed #ffffff22; }

.rolled {
  border: 0;
  box-shadow: 0 5px 0 #b9a888, 0 10px 14px #0007;
  animation: tumble 0.4s ease-out;
  transition: translate 0.15s, box-shadow 0.15s, opacity 0.2s;
}

.rolled:nth-child(2) { animation-duration: 0.5s; }
.rolled:nth-child(3) { animation-duration: 0.6s; }
.rolled:enabled:hover { translate: 0 -3px; }
.rolled:disabled { opacity: 0.3; }

.rolled:enabled[aria-pressed="true"] {
  --die: var(--glow);
  translate: 0 -7px;
  box-shadow: 0 5px 0 #5da878, 0 0 26px #a9f5c088;
}

.advice { min-height: 4.2em; display: grid; place-items: center; font-size: 1rem; line-height: 1.4; }
.throws { display: grid; grid-template-columns: 1fr 1fr; gap: 0.6rem; }
.throws button { min-height: 2.75rem; white-space: nowrap; }

@keyframes tumble {
  from { transform: translate(-1.5rem, -2.5rem) rotate(-260deg) scale(0.4); opacity: 0; }
  70% { transform: rotate(12deg) scale(1.05); opacity: 1; }
}
