/* The tray is as large as fits in the square that it's given, so nothing else moves as it's resized. */
.board {
  position: relative;
  width: calc(100cqmin * min(1, var(--aspect)));
  aspect-ratio: var(--aspect);
  user-select: none;
}

canvas { position: absolute; width: 100%; height: 100%; }

.squares {
  position: absolute;
  display: grid;
  grid-template-columns: repeat(var(--columns), minmax(0, 1fr));
  grid-auto-rows: minmax(0, 1fr);
}

.square { width: auto; min-width: 0; height: auto; min-height: 0; padding: 0; border-radius: 14%; background: none; }
.square[aria-current="true"] { z-index: 1; box-shadow: 0 0 0 3px var(--teal); }
.square:focus-visible { outline: 3px solid var(--gold); outline-offset: 3px; }

/* A finger drags what's on a square, and scrolls the editor from a bare one. */
.square.filled { cursor: grab; touch-action: none; }

@media (hover: hover) {
  .square:hover { background: rgb(14 68 70 / 0.1); }
}
