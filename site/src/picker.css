.picker { width: 54rem; max-width: calc(100vw - 1rem); }
h3 { margin: 1rem 0 0.4rem; color: #b3202e; font: italic 700 1.15rem var(--font-heading); }

.specials { display: grid; grid-template-columns: 1fr 1fr; gap: 0.5rem; margin-top: 0.75rem; }
.specials button { min-height: 2.75rem; background: #0e4446; color: var(--cream); font-weight: 700; }
.specials button:hover { background: #176063; }

.cards { display: grid; grid-template-columns: repeat(6, 1fr); gap: 0.4rem; margin: 0; }

.tray-card {
  display: flex;
  flex-direction: column;
  align-items: center;
  gap: 0.25rem;
  height: auto;
  padding: 0.5rem;
  border-radius: 0.8rem;
  text-align: center;
  white-space: normal;
}

.tray-card:hover { background: #f6e9c8; }
.tray-card[aria-current="true"] { background: #ffe9a3; }
.thumbnail { display: grid; place-items: center; width: 100%; aspect-ratio: 1; }
canvas { width: 100%; }
.title { flex: 1; font-size: 0.8rem; font-weight: 700; line-height: 1.2; }

@media (max-width: 44rem) {
  .cards { grid-template-columns: repeat(3, 1fr); }
}
