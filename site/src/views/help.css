.help { display: block }
header { display: flex; align-items: center; justify-content: space-between; margin-bottom: 0.5rem }
h2 { font-size: 1.5rem }
h3 { margin-block: 1.1rem 0.2rem; color: var(--tone, inherit); font-size: 1.15rem }
p + p { margin-top: 0.5rem }
