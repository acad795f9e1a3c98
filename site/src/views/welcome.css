.welcome {
  display: grid;
  grid-template-columns: repeat(auto-fit, minmax(min(26rem, 100%), 1fr));
  gap: 2rem 4rem;
  align-items: center;
  max-width: 74rem;
  min-height: 100dvh;
  margin-inline: auto;
  padding: var(--gutter);
}

.pitch { display: grid; align-content: center; gap: 1.25rem; }
.pitch h1 { font-size: clamp(2.4rem, 5vw, 3.6rem); line-height: 1.05; }
.pitch > p { font-size: 1.1rem; color: var(--muted-foreground); }

.sample { --chart-height: 9rem; display: grid; gap: 1.25rem; margin-top: 0.75rem; }
