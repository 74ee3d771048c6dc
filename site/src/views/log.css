.log { font-variant-numeric: tabular-nums }
.swatch { margin-inline-end: 0.5rem }
