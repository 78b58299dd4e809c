@import "stet/look";

@palette { color: #f2b544; gray: cool }

:root {
  --font-heading: "Iowan Old Style", "Palatino Linotype", Palatino, Georgia, serif;
  --radius: 12px;
  --night: #111830;
  --paper: #f4e7c8;
  --ink: #2c1c10;
  --rope: #d2a96a;
  --panel: #1c2546;
  --haze: #aab4d4;
  --chalk: #7fd4ff;
  --glow: #c4ffd4;
  --gold: #ffc94d;
  --torch: #ff9d3c;
  --tar: #08070c;
}

button:not(.plain, .primary, .ghost) { background: #313c6b; color: #fff; }
button:not(.plain, .primary, .ghost):enabled:hover { background: #3d4a82; }

body { background: var(--night); }
dialog { background: var(--panel); }

.table {
  display: grid;
  grid-template:
    "stage masthead" auto
    "stage horizon" auto
    "stage panel" 1fr
    / minmax(0, 1fr) 23rem;
  gap: 0.9rem 1.25rem;
  box-sizing: border-box;
  max-width: 110rem;
  min-height: max(100dvh, 32rem);
  margin: 0 auto;
  padding: 1rem 1.25rem;
  background: var(--night);
  overflow: clip;
}

.masthead { grid-area: masthead; z-index: 1; }
h2 { font-family: var(--font-heading); }
h1 { margin: 0; font-size: 2rem; color: var(--gold); }

.panel { grid-area: panel; z-index: 1; display: grid; grid-template-columns: minmax(0, 1fr); gap: 0.9rem; align-content: start; }
.stage { grid-area: stage; container-type: size; display: grid; place-items: center; }

/* src/page_layout.stet names the layouts, and says when each applies. The rules above are the roomy one's.
   A stacked net is upright, and 25rem of height then makes a tag at least 24 pixels high. */
.table.stacked {
  grid-template:
    "masthead" auto
    "horizon" auto
    "stage" minmax(26rem, 1fr)
    "panel" auto
    / minmax(0, 1fr);
  gap: 0.4rem;
  padding: 0.3rem 0.5rem 0.5rem;
}

.stacked .masthead { display: flex; align-items: center; justify-content: space-between; }
.stacked h1 { font-size: clamp(1rem, 5.4vw, 2rem); white-space: nowrap; }
.stacked .panel { gap: 0.25rem; }

.table.squat {
  grid-template:
    "masthead horizon" auto
    "stage stage" minmax(25rem, 1fr)
    "panel panel" auto
    / auto minmax(0, 1fr);
  gap: 0.15rem 0.4rem;
  padding: 0.2rem 0.4rem 0.25rem;
}

.squat .masthead { flex-direction: column; }
.squat h1 { font-size: 1rem; line-height: 1; }

.table.snug { grid-template-columns: minmax(0, 1fr) 20rem; gap: 0.4rem; min-height: max(100dvh, 22rem); padding: 0.4rem; }
.snug h1 { font-size: 1.25rem; }
.snug .panel { gap: 0.4rem; }

/* A contrast theme colors the words and buttons. The board is a picture, so it keeps its own colors. */
@media (forced-colors: active) {
  .stage { forced-color-adjust: none; border-radius: var(--radius); background: #223e55; }
  button { outline-color: CanvasText; }
  button.primary:enabled { forced-color-adjust: none; background: Highlight; color: HighlightText; }
}

@media (prefers-reduced-motion: reduce) {
  * { animation: none !important; transition: none !important; }
}
