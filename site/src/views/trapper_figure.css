.trapper { stroke: #17110c; stroke-width: 1.5; stroke-linejoin: round; animation: creep 0.6s ease-out; }
.gaze { stroke: var(--torch); stroke-width: 6; stroke-linecap: round; stroke-dasharray: 0 11; }

.coat { fill: var(--torch); }
.hat, .boots { fill: #a9713a; }
.skin { fill: #f3c9a0; }
.beard { fill: #4a2c16; }
.pot { fill: #9aa0b4; }
.tar { fill: var(--tar); stroke: #b9b3d6; }

.arm, .handle, .brow { fill: none; stroke-linecap: round; }
.arm { stroke: #d9731a; stroke-width: 8; }
.handle { stroke: #e8cf9c; stroke-width: 3.5; }
.brow { stroke-width: 2.2; }

@keyframes creep { from { opacity: 0; } }
