.welcome {
  display: grid;
  grid-template-columns: repeat(auto-fit, minmax(min(22rem, 100%), 1fr));
  align-items: center;
  gap: 2rem 4rem;
  max-width: 62rem;
  margin: clamp(0rem, 6vw, 6rem) auto;
}

.pitch { display: grid; gap: 1.4rem }
.pitch h2 { font-size: clamp(2.2rem, 5vw, 3.5rem); line-height: 1.05 }
.pitch p { font-size: 1.1rem; color: var(--muted-foreground) }
button { justify-self: start; min-height: 2.9rem; padding-inline: 1.3rem; border-color: var(--primary); font-size: 1rem }
ul { display: grid; gap: 0.75rem; margin: 0; padding: 0; list-style: none; font-size: 1rem }
li { display: flex; align-items: center; gap: 0.75rem }
li :global(svg) { width: 1.25rem; height: 1.25rem; color: var(--tone) }
