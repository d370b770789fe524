.stage {
  --button: clamp(2.25rem, 6vmin, 3.25rem);
  --side: var(--button);
  --pitch: 13deg;
  /* The tray is as large as fits between the sign above it and the message below. */
  --reserved: 10rem;
  --tallest: max(13rem, 100dvh - var(--reserved) - 2 * var(--button));
  container-type: size;
  height: calc(min(var(--tallest), min(45rem, 100cqw - 2 * var(--side)) / var(--aspect)) + 2 * var(--button));
}

/* The tray and its four buttons fill whatever room the stage is really given. */
.cross {
  display: grid;
  grid-template:
    ". up ." var(--button)
    "left tray right" auto
    ". down ." var(--button)
    / var(--side) minmax(0, min(45rem, (100cqh - 2 * var(--button)) * var(--aspect))) var(--side);
  place-content: center;
  height: 100%;
}

.tray {
  position: relative;
  grid-area: tray;
  aspect-ratio: var(--aspect);
  perspective: 70rem;
  cursor: grab;
  touch-action: none;
  user-select: none;
}

.tray:active { cursor: grabbing; }

canvas {
  display: block;
  width: 100%;
  border-radius: 8.5%;
  box-shadow: 0 1.5rem 2.5rem -0.5rem rgb(0 15 15 / 0.6);
}

@media (prefers-reduced-motion: no-preference) {
  canvas {
    transform: rotateY(calc(var(--lean-x) * 13deg)) rotateX(calc(var(--lean-y) * -1 * var(--pitch)));
    transition: transform 0.2s ease-out;
  }
}

/* The stamp sits on the rim, so that the finished tray can be admired. */
.stamp {
  position: absolute;
  z-index: 2;
  bottom: calc(100% - 1.2rem);
  left: 50%;
  display: flex;
  align-items: center;
  gap: 0.5em;
  padding: 0.2em 0.7em;
  border: 0.2em double var(--crimson);
  border-radius: 0.6em;
  background: var(--cream);
  box-shadow: 0 0.3rem 1rem rgb(0 15 15 / 0.45);
  color: var(--crimson);
  font: italic 700 clamp(1.2rem, 4vmin, 1.9rem) / 1.2 var(--font-heading);
  white-space: nowrap;
  translate: -50%;
  rotate: -3deg;
}

/* Whatever passes the side of the screen widens the page, even for a moment. So the stamp, which is
   under 12em wide, starts no wider than the screen. 1.3 is for a browser that can't divide lengths. */
@keyframes stamp { from { opacity: 0; scale: 1.3; scale: min(2.2, 100vw / 12em); } }

@media (prefers-reduced-motion: no-preference) {
  .stamp { animation: stamp 0.25s ease-in; }
}

.tilt {
  z-index: 1;
  display: grid;
  place-items: center;
  place-self: center;
  width: calc(var(--button) - 0.6rem);
  height: calc(var(--button) - 0.6rem);
  min-height: 0;
  padding: 0;
  border-radius: 2rem;
  background: rgb(255 248 230 / 0.12);
  color: var(--cream);
  font-size: 1.4rem;
  transition: background 0.15s, color 0.15s;
}

.tilt.aimed, .tilt:active { background: var(--cream); color: var(--ink); }
.tilt:disabled { opacity: 0; }
.tilt-up, .tilt-down { width: 6rem; }
.tilt-left, .tilt-right { height: 6rem; }
.tilt-up { grid-area: up; }
.tilt-down { grid-area: down; }
.tilt-left { grid-area: left; }
.tilt-right { grid-area: right; }
.tilt-right :global(svg) { rotate: 90deg; }
.tilt-down :global(svg) { rotate: 180deg; }
.tilt-left :global(svg) { rotate: 270deg; }

/* The ticket is under the tray here, so there has to be room for its row of buttons too. */
@media (max-width: 52rem) and (orientation: portrait) {
  .stage { --reserved: 13rem; }
}

/* A phone has no width to spare, so the side buttons lie over the rim. A tall tray tips less, or its
   nearer end would swing past the side of the screen. */
@media (max-width: 30rem) {
  .stage { --side: 0.6rem; --pitch: calc(13deg * min(1, var(--aspect))); }
  .tilt { background: #1f6566; }
  .tilt-left, .tilt-right { width: 1.4rem; }
  .tilt-left { justify-self: start; }
  .tilt-right { justify-self: end; }
}
