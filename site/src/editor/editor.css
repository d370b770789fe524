/* Its height is fixed, so that the tray stays under the pointer as the controls come and go. */
.editor {
  --room: clamp(13rem, min(100dvh - 14rem, 100vw - 25rem), 35rem);
  width: fit-content;
  max-width: calc(100vw - 1rem);
  height: 47rem;
  max-height: calc(100dvh - 1rem);
}

.editor > header { gap: 0.25rem; }
.editor > header button { width: 2.5rem; height: 2.5rem; margin: 0; font-size: 1.15rem; }
.workshop { display: grid; grid-template-columns: var(--room) 19.5rem; gap: 0 1.25rem; margin-top: 0.5rem; }
.room { display: grid; place-items: center; height: var(--room); }

#notice {
  display: grid;
  place-items: center;
  min-height: 2.4rem;
  margin: 0;
  color: #8a5a3c;
  font-size: 0.9rem;
  line-height: 1.2;
  text-align: center;
  overflow-wrap: anywhere;
}

#notice.news { color: #b3202e; font-weight: 700; }

/* On a phone it fills the screen, with the controls under the tray. */
@media (width < 38rem) {
  .editor {
    --room: clamp(13rem, 100dvh - 25rem, 100vw - 1.5rem);
    width: 100vw;
    max-width: none;
    height: 100dvh;
    max-height: none;
    padding: 0.5rem 0.75rem;
    border-radius: 0;
  }

  .editor > header h2 { font-size: 1.35rem; }
  .workshop { grid-template-columns: minmax(0, 1fr); }
}
