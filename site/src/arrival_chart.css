fieldset { display: block; min-width: 0; margin: 0; padding: 0; border: 0 }
legend { padding: 0 }

.bars { display: flex; gap: 1px; height: 4.5rem; margin-top: 0.4rem; border-bottom: 1px solid var(--input) }

input {
  --ink: color-mix(in srgb, var(--gift) 50%, var(--paper));
  --track: var(--unmet);
  appearance: none;
  flex: 1;
  width: auto;
  min-width: 0;
  height: 100%;
  margin: 0;
  border: 0;
  border-radius: 2px 2px 0 0;
  background: linear-gradient(to top, var(--ink) var(--height), var(--track) var(--height));
  cursor: pointer;
}

input::before, input::after { content: none }
input:hover, input.typed-month { --ink: var(--gift) }
input:checked { box-shadow: inset 0 0 0 1.5px var(--foreground) }
input:disabled { --track: transparent; cursor: default }

.ends { display: flex; justify-content: space-between; color: var(--muted-foreground); font-size: 0.72rem }
.best { margin: 0.3rem 0 0; color: var(--muted-foreground); font-size: 0.85rem }
