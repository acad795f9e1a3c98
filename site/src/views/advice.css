section.panel { gap: 0.75rem; outline: none; color: var(--muted-foreground); }

.at-risk { border-color: color-mix(in srgb, var(--at-risk) 45%, transparent); background: color-mix(in srgb, var(--time-off) 60%, var(--card)); }
.at-risk .eyebrow { color: var(--warning); }

.lead { font: 600 1.55rem / 1.15 var(--font-heading); color: var(--foreground); }
.row { --gap: 0.4rem; margin-top: 0.25rem; }
ul { margin: 0; padding-inline-start: 1.25rem; color: var(--foreground); }
li { margin: 0; }
