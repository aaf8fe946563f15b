@import "stet/look";

@palette { color: #b0560f; gray: warm }

:root {
  --font-heading: "Iowan Old Style", "Palatino Linotype", Palatino, Georgia, "Liberation Serif", serif;
  --radius: 0.5rem;

  /* The page is a floured bench, with sheets of paper on it. Typed figures are in blue ink. */
  --bench: light-dark(#f6efe3, #191512);
  --paper: light-dark(#fffdf8, #241f1a);
  --shaded: light-dark(#faf3e4, #2d261e);
  --rule: light-dark(#e9dfcc, #3b332a);
  --strong-rule: light-dark(#cdbb9b, #5c4f3e);
  --ink: light-dark(#1c46b8, #9dbcff);
  --ink-wash: light-dark(#e9effd, #24304b);
  --alarm: light-dark(#b3261e, #ff9d94);
  --alarm-wash: light-dark(#fdeae7, #45221e);
}

@media screen {
  html, body { background: var(--bench) }
}

.figure {
  text-align: end;
  font-variant-numeric: tabular-nums;
}

.figure.typed {
  color: var(--ink);
  background: var(--ink-wash);
  font-weight: 600;
}

h2 { margin: 0; font: 600 1.1rem var(--font-heading) }

/* A label and its field, side by side. */
.setting {
  grid-template-columns: minmax(0, 1fr) 7.5rem;
  align-items: center;
  gap: 0.5rem;
  font-weight: 400;
}

.setting > * { grid-column: auto }
.setting :is(input, select) { width: 100%; min-width: 0; height: 2rem; min-height: 0; padding-block: 0 }
.with-unit { position: relative }
.with-unit .figure { padding-inline-end: 1.6rem }
.with-unit:has(.wordy) .figure { padding-inline-end: 3.4rem }

.unit {
  position: absolute;
  inset: 0 0.55rem 0 auto;
  align-content: center;
  color: var(--muted-foreground);
  font-size: 0.85rem;
  pointer-events: none;
}

.page { max-width: 92rem; margin-inline: auto; padding: 1rem 1.25rem 3rem }

.screen { display: grid; grid-template-columns: minmax(0, 1fr); gap: 0.75rem }

@media (max-width: 40rem) { .page { padding-inline: 0.6rem } }
@media print { .page { padding: 0 } }

.make-up { color: var(--muted-foreground); font-size: 0.7rem; font-weight: 400 }
[role=option] .make-up { margin-inline-start: 0.5rem }
