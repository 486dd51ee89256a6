.plot {
  position: relative;
  border-bottom: 1px solid var(--input);
  cursor: ew-resize;
  touch-action: pan-y;
  user-select: none;
}

svg { position: absolute; inset: 0; width: 100%; height: 100% }
path { fill: var(--ink) }

.cursor { position: absolute; inset-block: 0; border-left: 1.5px solid var(--foreground); pointer-events: none }

.gridline { position: absolute; inset-inline: 0; border-top: 1px solid var(--border) }

.gridline span {
  position: absolute;
  right: calc(100% + 0.35rem);
  translate: 0 -55%;
  color: var(--muted-foreground);
  font-size: 0.72rem;
}

.axis { position: relative; height: 1.3rem; color: var(--muted-foreground); font-size: 0.72rem }
.axis span { position: absolute; padding: 0.2rem 0 0 0.2rem; border-left: 1px solid var(--input); white-space: nowrap }

@media (width < 46rem) {
  .axis { height: 2.2rem }
  .axis b { display: block; line-height: 1 }
}
