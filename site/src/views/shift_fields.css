.times { display: flex; flex-wrap: wrap; align-items: end; gap: 0.5rem; }

label { width: min(6rem, 25% - 0.4rem); font-size: 0.85rem; white-space: nowrap; color: var(--muted-foreground); }
input { min-width: 0; padding-inline: 0.5rem 0; font-size: 1.05rem; color: var(--foreground); }
button { margin-block: 0.4rem; }
