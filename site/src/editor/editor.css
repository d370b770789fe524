/* Its height is fixed, so that the tray stays under the pointer as the controls come and go. */
.editor {
  --room: clamp(12rem, min(100dvh - 12.5rem, 100vw - 25rem), 35rem);
  display: grid;
  grid-template: auto auto 1fr / minmax(0, 1fr);
  gap: 0.4rem;
  width: calc(var(--room) + 23.5rem);
  max-width: calc(100vw - 1rem);
  height: 46.5rem;
  max-height: calc(100dvh - 1rem);
  padding: 0.6rem 1.25rem 0.25rem;
}

.editor > :global(*) { margin: 0; }
.editor > header { gap: 0.25rem; }
.editor > header button { width: 2.5rem; height: 2.5rem; margin: 0; font-size: 1.15rem; }
.workshop { display: grid; grid-template: 1fr / var(--room) minmax(0, 1fr); column-gap: 1rem; }
.easel { display: grid; grid-template: minmax(12rem, var(--room)) max-content / minmax(0, 1fr); align-content: start; }
.room { container-type: size; display: grid; place-items: center; }

/* Only the controls scroll, so the verdict, the tray and the notice stay in view. */
.controls { min-height: 8rem; padding: 0.2rem; overflow-y: auto; contain: size; }

#notice {
  display: grid;
  place-items: center;
  min-height: 2.2rem;
  margin: 0;
  color: var(--sepia);
  font-size: 0.85rem;
  line-height: 1.2;
  text-align: center;
  overflow-wrap: anywhere;
}

#notice.news { color: var(--crimson); font-weight: 700; }

/* A very long notice makes the tray smaller. */
@media (width >= 38rem) {
  .workshop, .easel { min-height: 0; }
}

/* On a phone it fills the screen, with the controls under the tray. */
@media (width < 38rem) {
  .editor {
    --room: clamp(12rem, 100dvh - 25rem, 100vw - 1rem);
    gap: 0.25rem;
    width: 100vw;
    max-width: none;
    height: 100dvh;
    max-height: none;
    padding: 0.25rem 0.5rem 0;
    border: none;
    border-radius: 0;
  }

  .editor > header h2 { font-size: 1.35rem; }
  .workshop { grid-template: auto 1fr / minmax(0, 1fr); }
}

/* A small sideways window gives the tray its whole height, and the rest goes beside it. The game
   does that up to 52rem wide, but the editor's usual two columns already fit from 38rem. */
@media (orientation: landscape) and (width >= 35.5rem) and ((width < 38rem) or (height <= 32rem)) {
  .editor {
    --room: max(12rem, min(100dvh - 1rem, 100vw - 21rem));
    grid-template: auto auto minmax(3rem, 1fr) max-content / var(--room) minmax(0, 28rem);
    justify-content: center;
    gap: 0.15rem 0.5rem;
    width: 100vw;
    max-width: none;
    height: 100dvh;
    max-height: none;
    padding: 0 0.5rem;
    border: none;
    border-radius: 0;
  }

  .editor > header h2 { font-size: 1.35rem; }
  .workshop, .easel { display: contents; }
  .room { grid-area: 1 / 1 / -1; }
  .controls { min-height: 0; }
  #notice { order: 1; }
}
