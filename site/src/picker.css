.picker { width: 54rem; max-width: calc(100vw - 1rem); padding-top: 0; scroll-padding-top: 8rem; }

/* The top buttons stay in view, and the scroll padding keeps a focused card from under them. */
.picker > header {
  position: sticky;
  z-index: 1;
  top: 0;
  flex-wrap: wrap;
  row-gap: 0.5rem;
  padding: 1rem 0 0.5rem;
  background: var(--cream);
}

h3 { margin: 1rem 0 0.4rem; color: var(--crimson); font: italic 700 1.15rem var(--font-heading); }

.specials { display: grid; grid-template-columns: repeat(4, 1fr); gap: 0.5rem; width: 100%; }
.specials button { min-height: 2.75rem; padding-inline: 0.25rem; background: var(--teal); color: var(--cream); font-weight: 700; }
.specials button:hover { background: #176063; }

.cards { display: grid; grid-template-columns: repeat(6, minmax(0, 1fr)); gap: 0.4rem; margin: 0; }

.tray-card {
  display: flex;
  flex-direction: column;
  align-items: center;
  gap: 0.25rem;
  height: auto;
  padding: 0.5rem;
  border-radius: 0.8rem;
  text-align: center;
  white-space: normal;
}

.tray-card:hover { background: #f6e9c8; }
.tray-card[aria-current="true"] { background: #ffe9a3; }
.thumbnail { display: flex; align-items: center; justify-content: center; width: 100%; min-height: 0; aspect-ratio: 1; }
canvas { max-width: 100%; max-height: 100%; }
.title { flex: 1; font-size: 0.8rem; font-weight: 700; line-height: 1.2; }

.yours { outline: none; }
.yours p { grid-column: 1 / -1; margin: 0; color: var(--sepia); font-size: 0.9rem; }
.own { display: grid; grid-template: 1fr auto / minmax(0, 1fr); }

@media (max-width: 44rem) {
  .picker { padding-inline: 0.75rem; scroll-padding-top: 11rem; }
  .specials { grid-template-columns: 1fr 1fr; }
  .specials button { font-size: 0.75rem; }
  .cards { grid-template-columns: repeat(3, minmax(0, 1fr)); }
}

/* In a low window they take one thin row, so that there's room left for the trays. */
@media (max-height: 26rem) {
  .picker { scroll-padding-top: 5.5rem; }
  .picker > header { row-gap: 0.1rem; padding-block: 0.25rem; }
  .picker > header h2 { font-size: 1.2rem; }
  .specials { grid-template-columns: repeat(4, auto); gap: 0.25rem; }
  .specials button { min-height: 2rem; padding: 0 0.25rem; font-size: 0.75rem; line-height: 1; white-space: normal; }
  .specials :global(svg) { display: none; }
  .thumbnail { max-width: 18dvh; }
}
