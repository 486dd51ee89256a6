.stores { display: grid; grid-template-columns: repeat(3, minmax(0, 1fr)); gap: clamp(0.6rem, 2vw, 1.75rem) }

.store {
  --roof: #b98a45;
  --wall: color-mix(in srgb, var(--roof) 14%, var(--card));
  container-type: inline-size;
  display: grid;
  gap: 0.35rem;
  align-content: start;
  margin: 0;
}

.cool { --roof: #6f9c82 }
.cold { --roof: #5f94c2 }

svg { width: 100% }
.walls { fill: var(--wall); stroke: var(--roof); stroke-width: 1.2 }
.roof { fill: none; stroke: var(--roof); stroke-width: 4; stroke-linecap: round; stroke-linejoin: round }
.shelf { stroke: var(--roof); stroke-width: 1.5; opacity: 0.55 }
.ground { stroke: var(--input); stroke-width: 1.5 }

.box { fill: var(--ink); transition: fill 0.2s, translate 0.25s, opacity 0.25s }
.tape { fill: #fff; opacity: 0.5 }

@media (prefers-reduced-motion: no-preference) {
  @starting-style { .box { translate: 0 -8px; opacity: 0 } }
}

/* The caption keeps its height when a store overflows, so that nothing jumps as the days play. */
figcaption {
  display: grid;
  grid-template-columns: 1fr auto;
  margin: 0;
  color: var(--foreground);
  font-size: 0.85rem;
  font-variant-numeric: tabular-nums;
}

figcaption strong { grid-column: 1 / -1; font-size: 0.95rem }
.load { color: var(--muted-foreground) }
.excess { color: var(--destructive); font-weight: 600 }

.load-chart { height: 3.25rem }

.capacity {
  position: absolute;
  inset-inline: 0;
  border-bottom: 1px dashed var(--foreground);
  color: var(--muted-foreground);
  font-size: 0.7rem;
  line-height: 1.2;
  text-align: end;
}

@container (width < 13.5rem) {
  figcaption { grid-template: auto 2lh 1lh / minmax(0, 1fr); font-size: 0.8rem; white-space: nowrap }
  .load span { display: block }
}
