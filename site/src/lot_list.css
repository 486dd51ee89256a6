.lots { display: grid; gap: 0.75rem; align-content: start; outline: none }
.lots > header { display: flex; gap: 0.5rem; align-items: center; min-height: 2.5rem }
h2 { margin: 0 auto 0 0; font-size: 1.35rem }
ul { display: grid; gap: 0.75rem; margin: 0; padding: 0; list-style: none }

.lot {
  display: grid;
  gap: 0.65rem;
  margin: 0;
  padding: 0.75rem 1rem 1rem;
  border: 1px solid var(--border);
  border-radius: var(--radius);
  background: var(--card);
}

.lot > header { display: flex; align-items: center; margin-bottom: -0.6rem }
h3 { flex: 1; min-width: 0; margin: 0; font-size: 1.15rem; overflow-wrap: anywhere }
h3 small { color: var(--muted-foreground); font: 0.8rem var(--font-sans) }

.facts { display: grid; margin: 0; color: var(--muted-foreground); font-size: 0.85rem }
.alert { margin: 0 }

.note { margin: 0; color: var(--muted-foreground); font-size: 0.9rem }
.empty { border: 1px dashed var(--input); border-radius: var(--radius) }

.options { display: grid; grid-template-columns: repeat(2, minmax(0, 1fr)); gap: 0.35rem 0.75rem; align-items: end }

footer { display: flex; justify-content: end }
