.sender { display: grid; grid-template-columns: repeat(auto-fit, minmax(14rem, 1fr)); gap: 0.75rem; margin-bottom: 1rem }

.sheet {
  container: sheet / inline-size;
  display: grid;
  grid-template-columns: minmax(0, 1fr);
  gap: 1.1rem;
  padding: clamp(1rem, 3vw, 2.25rem);
  border: 1px solid var(--border);
  border-top: 5px solid var(--gift);
  border-radius: 4px;
  background: var(--card);
  box-shadow: 0 10px 24px -14px #0004;
  overflow-wrap: anywhere;
}

/* Left to itself, the table turns into cards while its six columns could still fit. */
@container sheet (width >= 672px) {
  .sheet > :global(.in-pane) { container-type: normal }
  .sheet :global(tr > * + *) { padding-inline-start: 0.25rem }
}

header { display: flex; flex-wrap: wrap; gap: 0 1rem; align-items: baseline; justify-content: space-between }
header span, small { color: var(--muted-foreground) }
h2 { margin: 0; font: 600 1.7rem var(--font-heading) }
p { margin: 0 }
small { display: block; font-weight: 400 }

.opening { font: 1.25rem/1.35 var(--font-heading) }
.moved { color: var(--primary-text); white-space: normal }
.notes ul { margin: 0.3rem 0 0; padding-inline-start: 1.1rem }

/* A printout mustn't have the promise on one sheet and its terms on the next. */
.promise { display: grid; gap: 0.5rem; padding-top: 1rem; border-top: 1px solid var(--border); break-inside: avoid }
.assurance { color: var(--muted-foreground) }

.buttons { display: flex; flex-wrap: wrap; gap: 0.5rem; align-items: center; margin-bottom: 1rem }
.buttons span { margin-inline-start: auto; color: var(--muted-foreground); font-size: 0.85rem }

@media print {
  .sender, .buttons { display: none }
  .sheet { container: none; padding: 0; border: 0; box-shadow: none }
  .sheet :global(table) { font-size: 0.85rem }
}
