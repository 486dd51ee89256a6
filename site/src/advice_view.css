p { margin: 0 }

.as-offered { display: grid; gap: 0.35rem }

.bar { display: flex; gap: 2px; height: 0.5rem; overflow: hidden; border-radius: 1rem }
.bar span { min-width: 3px; background: var(--ink); transition: width 0.3s }

.overflow { color: var(--destructive); font-size: 0.85rem }

.recommended {
  --tone: var(--primary-text);
  display: grid;
  gap: 0.1rem;
  padding: 0.55rem 0.75rem;
  border-radius: 8px;
  background: var(--selected);
  font-size: 0.92rem;
}

.in_part { --tone: var(--warning); background: var(--warning-soft) }
.declined { --tone: var(--destructive); background: var(--destructive-soft) }

.verdict { margin: 0; color: var(--tone); font: 700 0.95rem/1.4 var(--font-sans) }
.way-made, .reason { color: var(--muted-foreground) }
