/* The dice shrink if the buttons beside them need the room. */
.hand { display: grid; grid-template-columns: repeat(3, minmax(0, var(--side))); justify-content: center; gap: 1.1rem; --side: 4.75rem; }

.rolled, .gap {
  box-sizing: border-box;
  width: 100%;
  aspect-ratio: 1;
  padding: 0;
  border-radius: 20%;
}

.gap { border: 2px dashed #ffffff22; }

.rolled {
  border: 0;
  touch-action: none;
  box-shadow: 0 5px 0 #b9a888, 0 10px 14px #0007;
  animation: tumble 0.4s ease-out;
  transition: translate 0.15s, box-shadow 0.15s, opacity 0.2s;
}

.rolled:nth-child(2) { animation-duration: 0.5s; }
.rolled:nth-child(3) { animation-duration: 0.6s; }
.rolled:enabled:hover { translate: 0 -3px; }
.rolled:disabled { opacity: 0.3; }

.rolled:enabled[aria-pressed="true"] {
  --die: var(--glow);
  translate: 0 -7px;
  box-shadow: 0 5px 0 #5da878, 0 0 26px #a9f5c088;
}

.dragging { position: relative; z-index: 3; scale: 0.5; cursor: grabbing; }

@keyframes tumble {
  from { transform: translate(-1.5rem, -2.5rem) rotate(-260deg) scale(0.4); opacity: 0; }
  70% { transform: rotate(12deg) scale(1.05); opacity: 1; }
}

:global(.compact) .hand { gap: 0.5rem; --side: min(3.1rem, 13vw); }

@media (forced-colors: active) {
  .rolled:disabled { --die: gray; opacity: 0.6; }
}
