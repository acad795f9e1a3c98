/* There is room for the longest verdict, so that saving a field moves nothing under a click.
   For the same reason, it doesn't stretch with the plan beside it. */
section.panel { min-height: 29rem; align-self: start; align-content: space-between; }

@media (max-width: 70rem) {
  section.panel { min-height: 35.5rem; }
}

[tabindex] { outline: none; }

.verdict { display: grid; gap: 0.4rem; color: var(--muted-foreground); }

/* This stands in for the timeline on a day off. */
.sunrise {
  height: 14rem;
  border-radius: var(--radius);
  background: radial-gradient(circle at 78% 100%, var(--at-risk) 3.5rem, var(--time-off) 3.55rem, var(--leave) 22rem);
}

.headline { font: 600 clamp(1.7rem, 4.2vw, 3rem) / 1.1 var(--font-heading); color: var(--foreground); }
b { color: var(--over); font-weight: 650; }

.alternatives { display: flex; flex-wrap: wrap; gap: 0.4rem; margin: 0; padding: 0; list-style: none; }
.alternatives li { margin: 0; padding: 0.15rem 0.7rem; border-radius: 1rem; background: var(--selected); font-size: 0.9rem; }
