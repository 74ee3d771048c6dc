.load { display: inline-grid; grid-template-columns: clamp(3rem, 6vw, 6rem) 2rem; align-items: center; gap: 0.4rem }
.track, .track span { display: block; height: 0.5rem; border-radius: 4px; background: var(--border) }
.track span { background: var(--caution) }
