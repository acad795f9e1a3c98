/* A problem appears as a field loses the focus. Its room is kept, or the click would miss. */
.hint { min-height: 1lh; margin-top: 0.5rem; font-size: 0.87rem; color: var(--muted-foreground); }
.unsaved { color: var(--under); font-weight: 600; }

@media (max-width: 70rem) {
  .hint { min-height: 2lh; }
}
