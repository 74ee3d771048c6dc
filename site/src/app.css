.app {
  min-height: 100dvh;
  padding: 0 max(clamp(0.6rem, 2vw, 1.5rem), 50vw - 46rem) 2rem;
  background: radial-gradient(70rem 30rem at 15% -8rem, #232f57, transparent) no-repeat var(--background);
}

header { display: flex; flex-wrap: wrap; align-items: center; gap: 0.4rem 2rem; padding-block: 0.8rem }
h1 { display: flex; align-items: center; gap: 0.5rem; font-size: 1.4rem }
h1 :global(svg) { color: var(--primary-text) }
.tools { display: flex; align-items: center; gap: 0.4rem; margin-inline-start: auto }
.clock { margin-inline-start: 0.4rem; font-size: 1.4rem; font-variant-numeric: tabular-nums }
main, .section { display: grid; grid-template-columns: minmax(0, 1fr); gap: 0.85rem; margin: 0; padding: 0 }
.sections { margin: 0; font-size: 1rem }

@media (width < 44rem) {
  header { column-gap: 0.5rem }
  .sections { order: 1; width: 100% }
}

@media print {
  .app { min-height: 0; padding: 0; background: none; zoom: 0.85 }
}
