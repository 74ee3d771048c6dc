.totals, .findings { display: grid; grid-template-columns: repeat(4, minmax(0, 1fr)); gap: 0.85rem; margin: 0 }
.totals .panel { gap: 0.1rem }
dt { color: var(--muted-foreground) }
dd { margin: 0; font-family: var(--font-heading); font-size: clamp(1.5rem, 2.6vw, 2.1rem); line-height: 1.2 }
.alarm dd { color: var(--alarm) }
.caution dd { color: var(--caution) }
.gaps { font-variant-numeric: tabular-nums }

.findings { grid-template-columns: minmax(0, 1fr) 15rem 19.5rem }

@media (width < 84rem) {
  .findings { grid-template-columns: repeat(2, minmax(0, 1fr)) }
  .findings :global(.loads) { grid-column: 1 / -1 }
}

@media (width < 40rem) {
  .totals { grid-template-columns: repeat(2, minmax(0, 1fr)) }
  .findings { grid-template-columns: minmax(0, 1fr) }
}
