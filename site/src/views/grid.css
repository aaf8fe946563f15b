.grid-scroller {
  overflow-x: auto;
  scroll-padding-inline-start: 12rem;
  background: var(--paper);
  border: 1px solid var(--strong-rule);
  border-radius: 0.75rem;
}

.grid {
  width: 100%;
  margin: 0;
  border-collapse: separate;
  border-spacing: 0;
  font-variant-numeric: tabular-nums;
}

.grid :global(:is(th, td)) {
  height: auto;
  padding: 0.2rem;
  border: 0;
  border-bottom: 1px solid var(--rule);
  vertical-align: top;
  text-align: end;
  white-space: nowrap;
}

/* Each stage begins with its percentages, so a line there parts the stages. */
.grid :global(:is(.share, .group)) { border-inline-start: 1px solid var(--strong-rule) }
.grid :global(.total) { background: var(--shaded) }

.grid :global(.name) {
  position: sticky;
  inset-inline-start: 0;
  z-index: 1;
  padding: 0.45rem 0.75rem 0.2rem;
  background: var(--paper);
  color: var(--foreground);
  font-size: inherit;
  font-weight: 500;
  text-align: start;
}

.grid thead .name { vertical-align: middle }

.grid thead :is(.name, .group) {
  color: var(--foreground);
  font: 600 1.05rem var(--font-heading);
}

.grid .group {
  padding: 0.35rem 0.5rem 0;
  border-bottom: 0;
  text-align: center;
  vertical-align: middle;
}

.grid .units th {
  padding: 0 0.6rem 0.3rem;
  color: var(--muted-foreground);
  font-size: 0.75rem;
  font-weight: 400;
}

.grid .units th, .grid thead .name { border-bottom-color: var(--strong-rule) }

.grid :global(td.plain) { padding: 0.2rem 0.6rem; line-height: 1.9rem }
.kept { color: var(--muted-foreground) }
.to-weigh { font-weight: 600 }

.grid :global(.figure) {
  width: 100%;
  min-width: 4.2rem;
  field-sizing: content;
  height: 1.9rem;
  min-height: 0;
  padding: 0 0.35rem;
  border: 1px solid transparent;
  border-radius: 0.3rem;
  box-shadow: none;
}

.grid :global(.share .figure) { min-width: 3.6rem }
.grid :global(.figure:not(.typed)) { background: none }
.grid :global(.figure::placeholder) { color: var(--strong-rule) }
.grid :global(.figure:not([readonly]):hover) { border-color: var(--strong-rule) }

.grid :global(small) {
  display: block;
  margin-top: -0.1rem;
  color: var(--muted-foreground);
  font-size: 0.7rem;
  font-weight: 400;
  line-height: 1.4;
}

.grid :global(td small) { padding-inline-end: 0.3rem; font-size: 0.66rem }

.grid .negative { background: var(--alarm-wash) }
.grid .negative :global(.figure) { color: var(--alarm); font-weight: 700 }

.grid :global(.sum > *) { background: var(--shaded) }
.grid tfoot :global(tr:first-child > *) { border-top: 1px solid var(--strong-rule) }
.grid tfoot :global(tr:last-child > *) { border-bottom: 0 }
.grid :global(.sum .figure:not(.typed)) { background: var(--paper); border-color: var(--strong-rule) }
.grid :global(.sum td) { font-weight: 400 }
.grid :global(.sum-dough > :is(th, td)) { font-weight: 700 }

.grid tbody .name { padding: 0.2rem 0.35rem }

/* A row's or a column's heading is also the button for its menu. */
.grid :global(.heading-menu) {
  display: flex;
  gap: 0.4rem;
  align-items: center;
  width: 100%;
  min-height: 1.9rem;
  padding: 0 0.25rem 0 0.4rem;
  border-radius: 0.3rem;
  font: inherit;
  white-space: nowrap;
}

.grid :global(.heading-menu:hover) { background: var(--rule) }
.grid :global(.heading-menu .words) { max-width: 11rem; overflow: hidden; text-overflow: ellipsis }
.grid :global(.heading-menu svg) { flex: none; width: 0.85rem; color: var(--muted-foreground) }
.grid .group :global(.heading-menu) { justify-content: center }
.grid :global(.make-up) { flex: 1; text-align: start }
.grid :global(.floating-panel) { font: 400 var(--font-size) var(--font-sans); text-align: start }

.under-grid { display: flex; flex-wrap: wrap; gap: 0.5rem; align-items: center }
.under-grid :global(input) { width: 14rem }

/* On a phone the names stay in view as the stages scroll by, so they have to be narrow. */
@media screen and (max-width: 40rem) {
  .grid-scroller { scroll-padding-inline-start: 8rem }
  .grid tbody :global(.words) { flex: 1; max-width: 5.6rem; line-height: 1.15; text-align: start; white-space: normal }
  .grid :global(:is(.make-up, .sum .name small)) { display: none }
  .under-grid :global(input) { width: 12rem }
}

@media print {
  .grid { zoom: 0.72 }
  .under-grid, .grid :global(.heading-menu svg) { display: none }
}
