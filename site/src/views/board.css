/* The board is as large as its stage allows. --unit is one of the picture's units, for the tags. */
.board {
  position: relative;
  width: var(--width);
  --width: min(100cqw, 100cqh * var(--across) / var(--down));
  --unit: calc(var(--width) / var(--across));
}

.wide-board { --across: 1160; --down: 900; }
.tall-board { --across: 800; --down: 1080; }

svg { display: block; width: 100%; height: auto; overflow: visible; pointer-events: none; }
