/* It hangs from the top, so that its controls stay put as the preview grows and shrinks. */
.editor { width: min(54rem, 100vw - 1.5rem); max-width: none; max-height: 92dvh; margin-top: 4dvh }

form { display: grid; grid-template-columns: minmax(0, 4fr) minmax(0, 3fr); gap: 1rem 1.5rem; max-width: none }
h2, footer { grid-column: 1 / -1; margin: 0 }

aside {
  display: grid;
  gap: 0.9rem;
  align-content: start;
  padding: 1rem;
  border-radius: var(--radius);
  background: var(--paper);
}

aside:has(.waiting) { align-content: center }
.waiting { margin: 0; color: var(--muted-foreground); text-align: center; text-wrap: balance }

@media (width < 46rem) {
  form { grid-template-columns: minmax(0, 1fr) }
}
