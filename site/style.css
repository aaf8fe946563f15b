@import "stet/look";

@palette { color: #b0560f; gray: warm }

:root {
  --font-heading: "Iowan Old Style", "Palatino Linotype", Palatino, Georgia, "Liberation Serif", serif;
  --radius: 0.5rem;

  /* The page is a floured bench, with sheets of paper on it. Typed figures are in blue ink. */
  --bench: light-dark(#f6efe3, #191512);
  --paper: light-dark(#fffdf8, #241f1a);
  --shaded: light-dark(#faf3e4, #2d261e);
  --rule: light-dark(#e9dfcc, #3b332a);
  --strong-rule: light-dark(#cdbb9b, #5c4f3e);
  --ink: light-dark(#1c46b8, #9dbcff);
  --ink-wash: light-dark(#e9effd, #24304b);
  --alarm: light-dark(#b3261e, #ff9d94);
  --alarm-wash: light-dark(#fdeae7, #45221e);
}

@media screen {
  body { background: var(--bench) }
}

.figure {
  text-align: end;
  font-variant-numeric: tabular-nums;
}

.figure.typed {
  color: var(--ink);
  background: var(--ink-wash);
  font-weight: 600;
}
