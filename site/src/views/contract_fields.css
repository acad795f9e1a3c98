.term { display: contents; }

fieldset { display: grid; gap: 0.5rem; justify-items: start; min-width: 0; outline: none; }
legend { font-weight: 650; }
small { color: var(--muted-foreground); }

.week { display: grid; grid-template-columns: repeat(auto-fill, minmax(3.9rem, 1fr)); gap: 0.35rem; width: 100%; }
.week label { grid-template-columns: minmax(0, 1fr); }
.week label, .week input { min-width: 0; padding-inline: 0; text-align: center; }

.sentence { display: flex; align-items: center; gap: 0.5rem; }
.sentence span:first-child { white-space: nowrap; }
.sentence input { flex: none; width: 5rem; padding-inline: 0.25rem; text-align: center; }
