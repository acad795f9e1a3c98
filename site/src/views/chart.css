figure { display: grid; grid-template-columns: auto minmax(0, 1fr); gap: 0.4rem 0.6rem; margin: 0.5rem 0 0; }
small { font-size: 0.78rem; white-space: nowrap; color: var(--muted-foreground); }

svg { width: 100%; height: var(--chart-height, 16rem); overflow: visible; }
polygon { fill: var(--work); opacity: 0.14; }

line, polyline {
  fill: none;
  stroke: var(--ink);
  stroke-width: var(--weight, 1px);
  stroke-linejoin: round;
  stroke-linecap: round;
  vector-effect: non-scaling-stroke;
}

.rule { --ink: var(--border); }
.zero { --ink: var(--input); }
.known { --ink: var(--work); --weight: 2.5px; }
.forecast { --ink: var(--work); --weight: 3px; --line: dotted; stroke-dasharray: 0.5 6; }
.limit { --ink: var(--at-risk); --weight: 1.5px; }
.lost { --ink: var(--under); --weight: 5px; }

/* A label has no height of its own, so that it is centered on its line. */
.levels { display: flex; flex-direction: column; align-items: end; justify-content: space-between; }
.levels small { line-height: 0; }

.months { display: flex; grid-column: 2; }
.months small { flex-basis: 0; overflow: hidden; box-shadow: -1px 0 var(--border); text-align: center; }

figcaption { display: flex; flex-wrap: wrap; grid-column: 1 / -1; justify-content: center; gap: 0.25rem 1.1rem; margin-top: 0.25rem; }
figcaption small { display: flex; align-items: center; gap: 0.4rem; }
figcaption small::before { content: ""; width: 1.1rem; border-top: var(--weight) var(--line, solid) var(--ink); }
