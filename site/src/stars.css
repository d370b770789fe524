.stars { display: inline-flex; gap: 0.1em; color: #c9b99c; }
.stars span { display: flex; }
.earned { color: #b87700; }
.earned :global(svg) { fill: var(--gold); }
