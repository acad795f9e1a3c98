.gaps { grid-column: 1 / -1; padding: 0.6rem var(--gutter); border-radius: 1rem; background: var(--sick); }
