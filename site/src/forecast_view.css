.forecast { border: 1px solid var(--border); border-radius: var(--radius); background: var(--card) }

.controls {
  position: sticky;
  top: 0;
  z-index: 2;
  display: flex;
  flex-wrap: wrap;
  gap: 0.6rem 1.5rem;
  padding: 0.75rem 1.25rem;
  border-radius: var(--radius) var(--radius) 0 0;
  border-bottom: 1px solid var(--border);
  background: var(--card);
}

.player { display: flex; flex: 1 1 18rem; gap: 0.75rem; align-items: center }
.player button { flex: none; border-radius: 50% }
.player input { flex: 1; min-width: 0 }
.date { width: 6.6em; font-weight: 600; font-variant-numeric: tabular-nums; text-align: end; white-space: nowrap }

.pace { display: flex; flex: 1 1 100%; flex-wrap: wrap; gap: 0.25rem 1rem; align-items: center }
.pace p { flex: 1 1 16rem; margin: 0; color: var(--muted-foreground); font-size: 0.85rem }

section { display: grid; grid-template-columns: minmax(0, 1fr); gap: 0.75rem; padding: 1rem 1.25rem }
section + section { scroll-margin-top: 7rem; border-top: 1px solid var(--border) }
.forecast:has(.pace) section + section { scroll-margin-top: 12rem }

@media (width < 46rem) {
  .controls, section { padding-inline: 0.75rem }
  .segmented { flex: 1; font-size: 0.85rem }
  .segmented button { flex: auto; padding-inline: 0.4rem; font-size: inherit }
}
