.masthead, main { padding-inline: max(1rem, 2vw, (100% - 84rem) / 2) }

.masthead { display: grid; gap: 1.5rem; padding-block: 1rem 1.5rem; background: #0c3b36; color: #fff }

.title { display: flex; flex-wrap: wrap; gap: 0 0.5rem; align-items: center }
.title h1 { margin: 0 auto 0 0; font: 600 1rem/1.6 var(--font-sans); letter-spacing: 0 }
.title span { color: #c9e4de; font-size: 0.85rem }

main {
  display: grid;
  grid-template-columns: minmax(20rem, 25rem) minmax(0, 1fr);
  gap: 1.75rem;
  align-items: start;
  padding-block: 1rem 3rem;
}

@media (width < 60rem) {
  main { grid-template-columns: minmax(0, 1fr) }
}

/* A printout has only the tab that's open. */
@media print {
  .masthead, main > :global(.lots) { display: none }
  main { display: block; padding: 0 }
}
