h2 { margin-bottom: 1rem; font-size: 1.4rem }
.pairs { display: grid; grid-template-columns: repeat(2, minmax(0, 1fr)); gap: 0.9rem }
.remove { margin-inline-end: auto }
