@import "stet/look";

@palette { color: #f2b544; gray: cool }

:root {
  --font-heading: "Iowan Old Style", "Palatino Linotype", Palatino, Georgia, serif;
  --radius: 12px;
  --night: #111830;
  --paper: #f4e7c8;
  --ink: #2c1c10;
  --rope: #d2a96a;
  --panel: #1c2546;
  --haze: #aab4d4;
  --glow: #c4ffd4;
  --gold: #ffc94d;
}

button:not(.plain, .primary, .ghost) { background: #313c6b; color: #fff; }
button:not(.plain, .primary, .ghost):enabled:hover { background: #3d4a82; }

body { background: var(--night); }
dialog { background: var(--panel); }

.table {
  display: grid;
  grid-template:
    "stage masthead" auto
    "stage horizon" auto
    "stage panel" 1fr
    / minmax(0, 1fr) 23rem;
  gap: 0.9rem 1.25rem;
  box-sizing: border-box;
  max-width: 110rem;
  min-height: max(100dvh, 32rem);
  margin: 0 auto;
  padding: 1rem 1.25rem;
  background: var(--night);
  overflow: clip;
}

.masthead { grid-area: masthead; z-index: 1; }
h2 { font-family: var(--font-heading); }
h1 { margin: 0; font-size: 2rem; color: var(--gold); }

.panel { grid-area: panel; z-index: 1; display: grid; gap: 0.9rem; align-content: start; }
.stage { grid-area: stage; container-type: size; display: grid; place-items: center; }
