.supplies { display: flex; flex-wrap: wrap; gap: 0.35rem }
.supplies button { border-radius: 2rem }
.supplies [aria-pressed="true"] { background: var(--foreground); color: var(--background) }

.sum { display: flex; flex-wrap: wrap; gap: 0 0.35em; align-items: baseline; min-height: 1.9rem; margin: 0 }
.sum b { font-size: 1.2rem; font-variant-numeric: tabular-nums }
.quiet { align-items: center; color: var(--muted-foreground) }
.result { color: var(--primary-text) }
.nothing { color: var(--destructive) }

figure { display: grid; gap: 0.3rem; margin: 0 }
figcaption { display: flex; gap: 1rem; align-items: baseline; justify-content: space-between; margin: 0 0 0.4rem }
.reading { color: var(--foreground); font-size: 0.85rem; font-variant-numeric: tabular-nums }

.chart { margin-inline-start: 2.4rem }
.tall { height: 10rem }
.short { height: 4.5rem }

.months { position: absolute; inset: 0; display: flex }
.months div { display: flex; flex-basis: 0; flex-direction: column; justify-content: end }
.months span { margin-inline: 1px; background: var(--ink); transition: height 0.3s }

details { min-width: 0; margin: 0 }
details :global(:is(th, td)) { padding-inline: 0.5rem }
