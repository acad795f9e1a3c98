.workspace { max-width: 74rem; margin-inline: auto; padding: 0 var(--gutter) 3rem; }

header { display: flex; flex-wrap: wrap; align-items: center; gap: 0.25rem 2rem; padding-block: 0.9rem; }
.example-notice { margin-bottom: 1rem; padding: 0.5rem var(--gutter); border-radius: 1rem; background: var(--leave); }

h1, .screen, nav :global([role="tablist"]) { margin: 0; padding-block: 0; }

@media (max-width: 40rem) {
  nav { order: 1; width: 100%; }
}
