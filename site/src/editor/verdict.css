.judge {
  display: flex;
  align-items: center;
  gap: 0.4rem;
  min-height: 3.2rem;
  padding: 0.3rem 0.4rem 0.3rem 0.8rem;
  border-radius: 0.9rem;
  background: var(--teal);
}

p { flex: 1; margin: 0; color: var(--cream); font-size: 1.05rem; font-weight: 700; line-height: 1.15; }
.good { color: var(--gold); }
button { flex: none; min-height: 2.4rem; font-weight: 700; }
button:not(.primary) { background: #f3e4c0; }

@media (width < 38rem), (height <= 32rem) {
  .judge { padding-left: 0.6rem; }
  p { font-size: 0.85rem; }
  button { padding-inline: 0.5rem; font-size: 0.8rem; }
  button :global(svg) { display: none; }
}
