section { outline: none; }

article { display: grid; gap: 0.75rem; padding: 1rem; border: 1px solid var(--border); border-radius: var(--radius); }
article.current { border-color: var(--work); }

dl { display: flex; flex-wrap: wrap; gap: 0.35rem; margin: 0; }
dl div { flex: 1 0 5rem; padding: 0.4rem 0.6rem; border-radius: 0.4rem; background: var(--muted); }
dl .total { background: var(--selected); }
dt { font-size: 0.8rem; font-weight: 400; color: var(--muted-foreground); }
dd { margin: 0; font-weight: 600; white-space: nowrap; }
