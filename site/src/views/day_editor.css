fieldset { display: flex; flex-flow: row wrap; gap: 0.4rem; }

.choice { padding: 0.35rem 0.75rem 0.35rem 0.55rem; border: 1px solid var(--border); border-radius: 2rem; cursor: pointer; }
.choice:has(:checked) { border-color: var(--work); background: var(--tint, var(--selected)); }

.kind-leave { --tint: var(--leave); }
.kind-holiday { --tint: var(--holiday); }
.kind-sick { --tint: var(--sick); }
.kind-time_off { --tint: var(--time-off); }

.preview {
  display: flex;
  align-items: center;
  gap: 0.9rem;
  min-height: 4rem;
  padding: 0.5rem 0.9rem;
  border-radius: var(--radius);
  background: var(--muted);
  color: var(--muted-foreground);
}

.preview b { font-size: 1.3rem; white-space: nowrap; }
