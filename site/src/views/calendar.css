section { grid-column: 1 / -1; }
small { color: var(--muted-foreground); }

.sum { display: flex; flex-wrap: wrap; gap: 0.5rem 1.25rem; margin: 0; padding: 0.75rem 1rem; border-radius: var(--radius); background: var(--muted); }
.sum div { flex: 1 0 auto; }
.sum dt { font-size: 0.85rem; font-weight: 400; color: var(--muted-foreground); }
.sum dd { margin: 0; font-size: 1.15rem; font-weight: 600; }
.forecast-note { margin-top: -0.5rem; }

.month { display: grid; grid-template-columns: repeat(5, minmax(0, 3fr)) repeat(2, minmax(0, 2fr)); gap: 0.3rem; }
.month > small { padding-inline: 0.55rem; }

/* The left half of a tile has the morning's color, and the right half has the afternoon's. */
.day {
  display: flex;
  flex-wrap: wrap;
  place-content: start space-between;
  gap: 0.1rem 0;
  height: auto;
  min-height: 4.6rem;
  padding: 0.45rem 0.55rem;
  border: 1px solid var(--border);
  box-shadow: none;
  background: linear-gradient(110deg, var(--morning, transparent) 50%, var(--afternoon, transparent) 50%);
  font-weight: 400;
  line-height: 1.25;
  text-align: start;
}

.day:hover { border-color: var(--work); }
.day.free { border-color: transparent; background: var(--muted); color: var(--muted-foreground); }
.day.needs-times { border: 1px dashed var(--under); }
.day[aria-current] { border-color: var(--work); box-shadow: 0 0 0 1px var(--work); }

.morning-leave { --morning: var(--leave); }
.morning-holiday { --morning: var(--holiday); }
.morning-sick { --morning: var(--sick); }
.morning-time_off { --morning: var(--time-off); }
.afternoon-leave { --afternoon: var(--leave); }
.afternoon-holiday { --afternoon: var(--holiday); }
.afternoon-sick { --afternoon: var(--sick); }
.afternoon-time_off { --afternoon: var(--time-off); }

.date, .change { font-weight: 600; }
.change { font-size: 0.9rem; }
.detail { width: 100%; overflow: hidden; font-size: 0.8rem; white-space: nowrap; text-overflow: ellipsis; color: var(--muted-foreground); }
.absence { white-space: normal; color: var(--foreground); }

@media (max-width: 44rem) {
  /* The five figures share one line equally, and a long one wraps within its own column. */
  .sum { display: grid; grid-template-columns: repeat(5, minmax(0, 1fr)); gap: 2px; margin-inline: -0.5rem; padding: 0.6rem 0.2rem; text-align: center; }
  .sum dt { font-size: clamp(0.6rem, 3vw, 0.85rem); white-space: nowrap; }
  .sum dd { font-size: clamp(0.7rem, 3.3vw, 1.15rem); }

  /* The days reach into the panel's padding, so that each is wide enough for a finger. */
  .month { grid-template-columns: repeat(7, minmax(0, 1fr)); gap: 2px; margin-inline: -0.5rem; }
  .month > small { padding: 0; text-align: center; }
  .day { min-height: 3.8rem; padding: 0.3rem 0; text-align: center; }
  .date, .change { width: 100%; }
  .change, .absence { font-size: 0.7rem; white-space: normal; }
  .detail:not(.absence) { display: none; }
}
