.fur { fill: #f6bb55; }
.flank { fill: #e3a041; }
.mane { fill: #8f3c17; }
.ruff { fill: #bd5a1e; }
.muzzle { fill: #fff0cf; }
.nose { fill: #3a1c10; }
.mouth { fill: #8c2420; }

.line, .limb, .whisker { fill: none; stroke-linecap: round; stroke-linejoin: round; }
.line { stroke: #6b3411; stroke-width: 2.2; }
.bold { stroke: #3a1c10; stroke-width: 3.2; }
.limb { stroke: #e3a041; stroke-width: 7; }
.whisker { stroke: #fff8e6; stroke-width: 1.1; }

.head { animation: breathe 2.4s ease-in-out infinite alternate; }
.afraid .head { animation-duration: 0.5s; }
.tail { transform-origin: 62px 44px; animation: swish 2s ease-in-out infinite alternate; }
.hopeful .tail, .joyful .tail { animation-duration: 0.5s; }
.eye { transform-origin: 0 -8px; animation: blink 5s infinite; }
.joyful { scale: 1.12; animation: leap 1.3s ease-in-out; }

@keyframes breathe { to { translate: 0 3px; } }
@keyframes swish { to { rotate: -12deg; } }
@keyframes blink { 95%, 100% { scale: 1 1; } 97.5% { scale: 1 0.1; } }

@keyframes leap {
  from { scale: 1; }
  18% { scale: 1.1 0.85; translate: 0 12px; }
  50% { scale: 1.4; translate: 0 -24px; rotate: -8deg; }
  82% { scale: 1.2 1; translate: 0 6px; rotate: 0deg; }
}
