.plot {
  position: relative;
  border-bottom: 1px solid var(--input);
  cursor: ew-resize;
  touch-action: pan-y;
  user-select: none;
}

svg { position: absolute; inset: 0; width: 100%; height: 100% }
path { fill: var(--ink) }

.cursor { position: absolute; inset-block: 0; border-left: 1.5px solid var(--foreground); pointer-events: none }
