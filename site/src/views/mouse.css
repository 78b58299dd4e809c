.mouse { transition: translate 0.4s ease-in-out; }
.nibbling { animation: nibble 0.11s 8 alternate; }

.fur { fill: #d9d5e0; stroke: #3a3448; stroke-width: 1.5; }
.pink { fill: #f59fae; }
.tail { fill: none; stroke: #f59fae; stroke-width: 3; stroke-linecap: round; }
.whiskers { stroke: #fff; stroke-width: 1; }

@keyframes nibble { to { rotate: -10deg; translate: 0 -3px; } }
