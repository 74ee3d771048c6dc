form.panel { gap: 1rem; padding: 1.5rem }
form h2 { font-size: 1.5rem }
.names { display: grid; grid-template-columns: 1fr 1fr; gap: 0.9rem }
input { min-width: 0; width: 100% }
button { min-height: 2.9rem; width: 100% }
