.welcome {
  display: grid;
  grid-template-columns: repeat(auto-fit, minmax(min(100%, 22rem), 1fr));
  align-content: center;
  align-items: center;
  gap: 2rem 4rem;
  max-width: 64rem;
  min-height: 100dvh;
  margin-inline: auto;
  padding: 1.5rem;
}

.sketches { --sketch-width: 100%; display: grid; grid-template-columns: repeat(6, 1fr); gap: 0.5rem }
h1 { font-size: clamp(2rem, 5vw, 3.25rem); line-height: 1.05; letter-spacing: -0.03em }
ol { display: grid; gap: 0.5rem; padding-inline-start: 1.25rem; font-size: 1rem; color: var(--muted-foreground) }
strong { color: var(--foreground) }
