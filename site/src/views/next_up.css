.next-up {
  --tone: #f3cf8b;
  display: flex;
  align-items: center;
  gap: 0.6rem 1.1rem;
  padding: 1rem 1.25rem;
  border: 1px solid color-mix(in srgb, var(--tone) 45%, transparent);
  border-radius: 14px;
  background: radial-gradient(30rem 10rem at 3rem 50%, color-mix(in srgb, var(--tone) 20%, transparent), transparent) var(--card);
  overflow-wrap: anywhere;
}

.uncovered { --tone: var(--alarm) }

.lamp {
  display: grid;
  flex: none;
  place-items: center;
  width: 3.4rem;
  height: 3.4rem;
  border-radius: 50%;
  background: var(--tone);
  box-shadow: 0 0 2rem color-mix(in srgb, var(--tone) 45%, transparent);
  color: #151c2f;
  font-size: 1.4rem;
}

.verdict { flex: 1; min-width: 0 }
h2 { color: var(--tone); font-size: clamp(1.6rem, 3vw, 2.2rem); line-height: 1.15 }
p { font-variant-numeric: tabular-nums }
button { min-height: 3.2rem; padding-inline: 1.4rem; font-size: 1.05rem; font-weight: 600; white-space: normal }

@media (width < 40rem) {
  .next-up { flex-wrap: wrap; align-content: center; min-height: 10.8rem }
  button { width: 100% }
}
