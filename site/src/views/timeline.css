header { display: flex; flex-wrap: wrap; align-items: center; justify-content: space-between; gap: 0.4rem 1rem }

.legend { display: flex; flex-wrap: wrap; gap: 0.1rem 0.7rem; margin: 0; padding: 0 }
.legend li { display: flex; align-items: center; gap: 0.3rem; color: var(--muted-foreground); font-size: 0.75rem }
.slope { width: 1rem; height: 0.6rem; background: var(--away); opacity: 0.6; clip-path: polygon(0 0, 100% 100%, 0 100%) }

.chart {
  --lane: 2.6rem;
  --bar: 0.75rem;
  display: grid;
  grid-template-columns: fit-content(6.5rem) minmax(0, 1fr);
  gap: 0.9rem;
  padding: 0 0.4rem 1.3rem 0;
}

.names { min-width: 0 }
.names span { display: flex; align-items: end; height: var(--lane); padding-bottom: 0.15rem; line-height: 1; overflow-wrap: anywhere }
.names span:last-child { height: 1.8rem }
.lanes, .lane { position: relative }
.lane { height: var(--lane); border-bottom: 1px solid var(--border) }
.lane svg { position: absolute; width: 100%; height: 100% }
polygon { fill: var(--away); fill-opacity: 0.25 }

.block { position: absolute; bottom: 0; min-width: 2px; height: var(--bar); border-radius: 3px; background: var(--tone) }
.block[data-tone="light"] { height: 0.45rem }
.block[data-tone="heavy"] { height: 1.2rem }
.block[data-tone="harrowing"] { height: 1.8rem }
.block[data-tone^="planned"] { border: 1px dashed var(--tone); background: none }
.block[data-tone="recovery"] {
  background: repeating-linear-gradient(135deg, var(--tone) 0 3px, color-mix(in srgb, var(--tone) 35%, transparent) 3px 5px);
}

/* A debrief rides above the lane's floor, so that recovery which runs on can be seen under it. */
.block[data-tone$="debrief"] { bottom: calc(var(--bar) + 2px); border-radius: var(--bar) }

.cover { height: 1.8rem }
.covered { position: absolute; bottom: 0.3rem; height: 0.4rem; border-radius: 3px; background: var(--free); opacity: 0.55 }

/* A gap casts a shadow up through the lanes, which shows what everyone was doing. */
.cover .block { bottom: 0.1rem; height: 0.8rem }
.cover .block::before {
  content: "";
  position: absolute;
  inset: calc(-4 * var(--lane) - 0.9rem) 0 0;
  background: color-mix(in srgb, var(--tone) 14%, transparent);
  pointer-events: none;
}

.hours span, .now { position: absolute; inset-block: 0; border-left: 1px solid var(--border); pointer-events: none }
.hours small { position: absolute; top: 100%; translate: -50% 0.2rem; color: var(--muted-foreground); font-size: 0.75rem; white-space: nowrap }
.now { border-color: var(--primary) }

@media (width < 40rem) {
  .hours span:nth-child(even) small { display: none }
}
