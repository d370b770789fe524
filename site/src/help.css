.help { width: 44rem; max-width: calc(100vw - 1rem); font-size: 0.95rem; }
p { margin: 0.75rem 0; }

.lesson {
  display: grid;
  grid-template-columns: 17rem 1fr;
  align-items: center;
  gap: 0.5rem 1.25rem;
  margin: 0.9rem 0;
}

.lesson p { margin: 0.2rem 0 0; }
canvas { width: 100%; }
h3 { margin: 0; color: var(--crimson); font: italic 700 1.15rem var(--font-heading); }

@media (max-width: 36rem) {
  .lesson { grid-template-columns: 1fr; }
}

.help :global(dl.shortcuts) { display: block; columns: 12rem; column-gap: 1.5rem; }
.help :global(dl.shortcuts > div) { break-inside: avoid; }
