.workspace { max-width: 74rem; margin-inline: auto; padding: 0 var(--gutter) 3rem; }

header { display: flex; flex-wrap: wrap; align-items: center; gap: 0.25rem 2rem; padding-block: 0.9rem; }

.overview { display: grid; grid-template-columns: minmax(0, 1fr); gap: 1rem; }

@media (min-width: 58rem) {
  .overview { grid-template-columns: minmax(0, 1fr) 24rem; }
}
