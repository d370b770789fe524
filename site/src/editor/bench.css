.bench, .item { display: grid; align-content: start; gap: 0.4rem; }
.item { padding-top: 0.5rem; border-top: 1px solid #d9c79f; }
.sizes { display: flex; flex-wrap: wrap; justify-content: space-between; gap: 0.4rem; }
.choices, .stepper { display: flex; align-items: center; gap: 0.25rem; min-height: 2.4rem; }

span { color: var(--sepia); font-size: 0.85rem; font-weight: 700; white-space: nowrap; }
.choices > :first-child { flex: none; width: 5.6rem; }
.choices button { flex: 1; max-width: 6rem; }
.stepper button { width: 2rem; }
.stepper span { font-size: 0.8rem; }
output { width: 0.8rem; font-weight: 700; text-align: center; }

h3 { margin: 0 auto 0 0; color: var(--crimson); font: italic 700 1.05rem var(--font-heading); }
h3::first-letter { text-transform: uppercase; }

button { min-width: 0; min-height: 2.4rem; padding: 0; background: #f3e4c0; font-weight: 600; }
button[aria-pressed="true"], button[aria-pressed="true"]:hover { background: var(--teal); color: var(--cream); }
.cap-right :global(svg) { rotate: 90deg; }
.cap-down :global(svg) { rotate: 180deg; }
.cap-left :global(svg) { rotate: 270deg; }

@media (hover: hover) {
  button:hover { background: #ecd6a2; }
}
