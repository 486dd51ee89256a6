.ministry { border: 1px solid var(--border); border-radius: var(--radius); background: var(--card) }

section { display: grid; grid-template-columns: minmax(0, 1fr); gap: 0.5rem; padding: 1rem 1.25rem }
section + section { border-top: 1px solid var(--border) }

h2 { margin: 0; font-size: 1.15rem }
p { margin: -0.4rem 0 0; color: var(--muted-foreground) }
small { display: block; color: var(--muted-foreground); font-weight: 400 }
