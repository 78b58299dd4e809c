path { fill: none; stroke-linecap: round; stroke-linejoin: round; }
.edge { stroke: #17110c; }
.cord { stroke: var(--rope); transition: stroke 0.3s; }
.twist { stroke: #2a160655; stroke-dasharray: 3 7; stroke-linecap: butt; }
.tar { stroke: var(--tar); }
.sheen { stroke: var(--rope); transition: stroke 0.3s; }
.fibers { stroke: var(--rope); stroke-width: 2; }

.halo { stroke: transparent; stroke-width: 28; transition: stroke 0.3s; }
.shown .halo { stroke: #ffc94d55; }
.tarred { --rope: #b9b3d6; }
.chalked { --rope: var(--chalk); }
.leak { --rope: #ff7a66; }
.leak .halo { stroke: #ff4a3044; }
.leak .tar { stroke: #a3261a; }

.slack { --rope: #6f6a60; }
.shown { --rope: var(--gold); }
.broken { --rope: #8d7a5c; }
.frayed { animation: spring 0.7s ease-out; }

.knot circle { fill: var(--rope); stroke: #17110c; stroke-width: 2; }
.knot path { stroke: #2a160688; stroke-width: 2; }

.earth { fill: #0006; }
.post { fill: #c9482f; stroke: #17110c; stroke-width: 2; }
.top { fill: #f3b08c; stroke: #17110c; stroke-width: 2; }

@keyframes spring {
  from { transform: scale(1.9, 0.6); }
  35% { transform: scale(0.8, 1) rotate(24deg); }
  70% { transform: rotate(-9deg); }
}
