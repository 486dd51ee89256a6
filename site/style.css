@import "stet/look";

@palette { color: #0b7a6b; gray: warm }

:root {
  --radius: 10px;
  --font-size: 15px;
  --font-heading: "Iowan Old Style", "Palatino Linotype", Palatino, Georgia, "Liberation Serif", serif;
  --paper: light-dark(#f6f3ec, #141615);

  /* Each kind of stock has one color, wherever it's drawn. */
  --own: light-dark(#9fb0c3, #5d7189);
  --own-waste: light-dark(#4d5a6b, #b4c0cf);
  --gift: light-dark(#13a089, #2fbfa6);
  --displaced: light-dark(#f0a92b, #f2b544);
  --expired: light-dark(#d1432f, #ef6a55);
  --left-over: light-dark(#9a7fc7, #a78fd6);
  --unmet: light-dark(#ebe5d8, #33342f);
}

body { background: var(--paper) }

@media print {
  :root, body { background: none }
}

.ink-own { --ink: var(--own) }
.ink-own_waste { --ink: var(--own-waste) }
.ink-gift { --ink: var(--gift) }
.ink-displaced { --ink: var(--displaced) }
.ink-expired { --ink: var(--expired) }
.ink-left_over { --ink: var(--left-over) }
.ink-unmet { --ink: var(--unmet) }

.legend {
  display: flex;
  flex-wrap: wrap;
  gap: 0.15rem 0.9rem;
  margin: 0;
  padding: 0;
  list-style: none;
  font-size: 0.85rem;
  font-variant-numeric: tabular-nums;
}

.legend li { margin: 0 }

.legend li::before {
  content: "";
  display: inline-block;
  width: 0.65em;
  height: 0.65em;
  margin-inline-end: 0.4em;
  border-radius: 2px;
  background: var(--ink);
  box-shadow: inset 0 0 0 1px #0002;
}

.eyebrow {
  margin: 0;
  color: var(--muted-foreground);
  font: 600 0.72rem var(--font-sans);
  letter-spacing: 0.07em;
  text-transform: uppercase;
}

.results tr { --row-background: var(--card) }
