.items .person { flex-wrap: wrap; row-gap: 0.4rem }
.reasons { display: grid; gap: 0.4rem; width: 100%; margin: 0; padding: 0; list-style: none }
.items .reasons li { padding-block: 0; border: 0 }
.opening { font-size: 0.85rem }
.start { border-color: color-mix(in srgb, var(--debrief) 50%, transparent); color: var(--debrief) }
