.guide { margin: 0.75rem 0 0; color: var(--sepia); font-size: 0.8rem; line-height: 1.7; }

@media (hover: none) {
  .guide { display: none; }
}
