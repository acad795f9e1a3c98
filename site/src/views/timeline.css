.timeline { padding-top: 1.25rem; }

.track { position: relative; height: 2.25rem; border-radius: 0.4rem; background: var(--secondary); }

.stretch { position: absolute; inset-block: 0; border-radius: 0.3rem; }
.is-work { background: var(--work); }
.is-rest { inset-block: 40%; border-radius: 0; background: var(--at-risk); }

.is-left {
  --stripe: color-mix(in srgb, var(--work) 30%, transparent);
  border: 1px solid var(--work);
  background: repeating-linear-gradient(-45deg, var(--stripe) 0 4px, transparent 4px 9px);
}

.now { position: absolute; inset-block: -0.3rem; width: 2px; margin-left: -1px; background: var(--foreground); }
.now small { position: absolute; bottom: 100%; translate: -50%; font-size: 0.8rem; font-weight: 600; color: var(--foreground); }

/* A label has no width of its own, so that it is centered on its hour. */
.ruler { display: flex; justify-content: space-between; margin-top: 0.35rem; }
.ruler small { display: flex; justify-content: center; width: 0; font-size: 0.75rem; white-space: nowrap; color: var(--muted-foreground); }
