.ticket {
  --tooth: 0.6rem;
  display: grid;
  gap: 0.9rem;
  padding: 1.4rem 1.3rem 1.9rem;
  border-top: 0.55rem solid #d62f3c;
  border-radius: 0.3rem 0.3rem 0 0;
  background: var(--cream);
  color: var(--ink);
  /* The bottom edge is torn off the pad. */
  mask: conic-gradient(from -45deg at bottom, #0000, #000 1deg 89deg, #0000 90deg) 50% / calc(2 * var(--tooth)) calc(100% + 2px);
}

hgroup p, dt {
  margin: 0;
  color: var(--sepia);
  font: 600 0.75rem / 1.4 ui-monospace, monospace;
  letter-spacing: 0.08em;
  text-transform: uppercase;
}

/* Balancing the lines would break an iced special's title in the middle of its date. */
h2 { margin: 0.15rem 0 0; font: italic 700 1.7rem / 1.15 var(--font-heading); text-wrap: wrap; }
.tip { margin: 0; font-size: 0.95rem; line-height: 1.45; }

ul { margin: 0; padding: 0; border-top: 2px solid var(--ink); list-style: none; }

li {
  display: flex;
  align-items: center;
  gap: 0.55rem;
  margin: 0;
  padding: 0.4rem 0;
  border-bottom: 1px solid #bcd6d2;
}

.number-dot {
  flex: none;
  width: 1.5rem;
  border-radius: 50%;
  color: white;
  font-weight: 800;
  line-height: 1.5rem;
  text-align: center;
}

.flavor { margin-right: auto; font-weight: 700; }
.fizz { font: 0.85rem ui-monospace, monospace; white-space: nowrap; }
.parked { line-height: 1; color: #1d7040; font-size: 0.75rem; font-weight: 700; white-space: nowrap; }
.spent .flavor { font-weight: 400; text-decoration: line-through; }
.spent .number-dot { opacity: 0.45; }

dl { display: flex; margin: 0; text-align: center; }
dl div { flex: 1; }
dd { margin: 0; font: 700 2rem / 1.1 var(--font-sans); }

.tools { display: grid; grid-template-columns: 1fr 1fr; gap: 0.5rem; }
.tools button { min-height: 2.6rem; background: #f3e4c0; font-weight: 600; }
.copy-link { grid-column: 1 / -1; }
.tools button:enabled:hover { background: #ecd6a2; }

/* On a phone the buttons come first, so that they're within reach of the tray. */
@media (max-width: 52rem), (max-height: 32rem) {
  .ticket { gap: 0.7rem; padding: 0.7rem 0.9rem 1.6rem; }
  .tools { grid-template-columns: repeat(5, auto); order: -2; gap: 0.3rem; }
  .tools button { flex-direction: column; gap: 0.1rem; height: auto; padding: 0.4rem 0; font-size: 0.75rem; }
  .copy-link { grid-column: auto; }
  dl { order: -1; }
  dl div { display: flex; align-items: baseline; justify-content: center; gap: 0.5rem; }
  dd { font-size: 1.4rem; }
  h2 { font-size: 1.35rem; }
}
