.overview { display: grid; grid-template-columns: minmax(0, 1fr); gap: 1rem; }

@media (min-width: 58rem) {
  .overview { grid-template-columns: minmax(0, 1fr) 24rem; }
}

.gaps { grid-column: 1 / -1; padding: 0.6rem var(--gutter); border-radius: 1rem; background: var(--sick); }
.side-panels { display: grid; grid-template-rows: auto 1fr; gap: 1rem; }
