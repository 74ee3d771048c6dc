.counselor {
  display: grid;
  grid-template: auto auto auto 1fr / minmax(0, 1fr);
  gap: 0.55rem;
  padding: 0.7rem 0.9rem;
  border: 1px solid color-mix(in srgb, var(--tone) 28%, var(--border));
  border-radius: 14px;
  background: linear-gradient(color-mix(in srgb, var(--tone) 13%, var(--card)), var(--card) 55%);
  transition: border-color 0.3s;
}

.next { border-color: var(--primary); box-shadow: 0 0 0 1px var(--primary) }

header { display: flex; align-items: center; justify-content: space-between }
h2 { font-size: 1.45rem; line-height: 1.15; overflow-wrap: anywhere }

.doing { display: flex; align-items: center; gap: 0.45rem; color: var(--tone); font-weight: 600 }
.timer { font-size: 1.7rem; line-height: 1.2; font-variant-numeric: tabular-nums }
.timer small { font-size: 0.8rem; color: var(--muted-foreground); white-space: nowrap }
[data-tone="free"] .timer { color: var(--muted-foreground) }

.strain { display: grid; grid-template-columns: 1fr auto; gap: 0.25rem; font-size: 0.82rem }
.meter { grid-column: 1 / -1; height: 6px; border-radius: 3px; background: var(--border) }
.meter div { height: 100%; border-radius: inherit; background: var(--tone); transition: width 0.5s }

/* The height is the same in every state, so that nothing moves under the lead's finger. */
.buttons { display: grid; grid-template-columns: 1fr 1fr; align-content: end; gap: 0.4rem; min-height: 7.3rem }
.whole { grid-column: 1 / -1 }
button.whole, .drain { min-height: 2.6rem }
button.main { min-height: 3.6rem; font-size: 1rem }

.main, .drain {
  border-color: color-mix(in srgb, var(--tone) 50%, transparent);
  background: color-mix(in srgb, var(--tone) 13%, transparent);
  color: var(--tone);
}

.main:hover, .drain:hover { background: color-mix(in srgb, var(--tone) 24%, transparent) }
.drain { padding-inline: 0; font-size: 0.85rem }

/* Only a debrief's card is filled in, so that it can be told apart without relying on its color. */
.counselor[data-tone="debrief"] { background: color-mix(in srgb, var(--tone) 18%, var(--card)) }
[data-tone="debrief"] :is(.doing, .main) { background: var(--tone); color: var(--background); font-weight: 600 }
[data-tone="debrief"] .doing { padding-inline: 0.5rem; border-radius: 6px }
[data-tone="debrief"] .swatch { background: currentColor }
[data-tone="debrief"] .main:hover { background: color-mix(in srgb, var(--tone) 85%, white) }

.support { width: 100%; height: 2rem; min-height: 0; padding: 0; color: var(--muted-foreground); font-size: 0.85rem }
.waiting { display: flex; align-items: center; justify-content: center; gap: 0.4rem; color: var(--caution); line-height: 1.1 }
.again { flex: none; width: 2rem; height: 2rem; min-height: 0; padding: 0 }

@media (width < 28rem) {
  .counselor { padding-inline: 0.6rem }
  h2 { font-size: 1.2rem }
  .timer small { display: block }
  .buttons small, .drain { font-size: 0.78rem }
}

@media (prefers-reduced-motion: no-preference) {
  [data-tone="on_call"] .swatch { animation: breathe 2.4s ease-in-out infinite }
}

@keyframes breathe { 50% { opacity: 0.3 } }
