section.panel { gap: 0.75rem; }

.figure { font: 600 2.6rem / 1.1 var(--font-heading); }

.gauge { display: flex; gap: 2px; height: 0.6rem; overflow: hidden; border-radius: 1rem; background: var(--accent); }
.kept { background: var(--work); transition: width 0.3s; }
.excess { flex: 1; background: var(--at-risk); }
