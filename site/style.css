@import "stet/look";

@palette { color: #17695f; gray: warm }

:root {
  --radius: 0.6rem;
  --font-size: 15px;
  --font-heading: "Iowan Old Style", Charter, "Bitstream Charter", Cambria, Georgia, serif;
  --gutter: clamp(0.75rem, 3vw, 1.5rem);

  --paper: light-dark(#f6f3ec, #0d0f0e);
  --work: light-dark(#238577, #4db8a8);
  --at-risk: light-dark(#e09a25, #e8ac48);
  --over: light-dark(#17695f, #6fd3c3);
  --under: light-dark(#b2402b, #ff9d88);

  --leave: light-dark(#dcebfb, #1e3349);
  --holiday: light-dark(#ebe2f8, #352a4a);
  --sick: light-dark(#fbe3e4, #45272b);
  --time-off: light-dark(#fcedc8, #40341a);
}

html, body { background: var(--paper); font-variant-numeric: lining-nums tabular-nums; }

h1, h2, p { margin: 0; }
dialog:not(.confirm) { width: 44rem; }
h2 { font: 600 1.4rem var(--font-heading); }

.brand { display: flex; align-items: center; gap: 0.5rem; font: 600 1.25rem var(--font-heading); letter-spacing: 0; color: var(--over); }

.with-sidebar, .side-panels { display: grid; grid-template-columns: minmax(0, 1fr); gap: 1rem; }
.side-panels { grid-template-rows: auto 1fr; }

@media (min-width: 58rem) {
  .with-sidebar { grid-template-columns: minmax(0, 1fr) 24rem; }
}

.panel {
  --background: var(--card);
  display: grid;
  grid-template-columns: minmax(0, 1fr);
  gap: 1rem;
  align-content: start;
  max-width: none;
  padding: var(--gutter);
  border: 1px solid var(--border);
  border-radius: 1rem;
  background: var(--card);
}

.eyebrow { font: 600 0.9rem var(--font-sans); letter-spacing: 0; color: var(--muted-foreground); }

/* A plain button is too faint on a tinted background. */
:is(.sample, .gaps, .example-notice) button { border-color: var(--border); background: var(--card); }
footer .apart { margin-inline-end: auto; }

.over { color: var(--over); }
.under { color: var(--under); }
