.controls { display: flex; flex-wrap: wrap; gap: 0.5rem 0.75rem; align-items: center }
.controls :global(.setting) { grid-template-columns: auto 7rem }
.controls p { flex: 1 1 14rem; margin: 0 }

.deck {
  display: grid;
  grid-template-columns: repeat(auto-fill, minmax(min(18rem, 100%), 1fr));
  gap: 1rem;
}

.weighing-card {
  display: flex;
  flex-direction: column;
  padding: 1rem;
  background: var(--paper);
  border: 1px solid var(--strong-rule);
  border-radius: 0.75rem;
  font-variant-numeric: tabular-nums;
  break-inside: avoid;
  overflow-wrap: anywhere;
}

header {
  display: flex;
  gap: 0.6rem;
  align-items: center;
  padding-bottom: 0.6rem;
  border-bottom: 2px solid var(--primary);
}

header div { flex: 1 }
h2 { font-size: 1.25rem; line-height: 1.15 }
small { color: var(--muted-foreground) }
.ordinal { color: var(--primary-text); font: 700 2.2rem / 1 var(--font-heading) }

.load {
  padding: 0.1rem 0.5rem;
  border: 1px solid currentcolor;
  border-radius: 1rem;
  font-size: 0.8rem;
  font-weight: 600;
  white-space: nowrap;
}

ul { margin: 0; padding: 0; list-style: none }
li { margin: 0; border-bottom: 1px solid var(--rule) }

li label {
  display: flex;
  flex-wrap: nowrap;
  gap: 0.5rem;
  align-items: center;
  width: auto;
  padding: 0.45rem 0;
  font-weight: 400;
  cursor: pointer;
}

li label > * { flex: none; margin: 0 }
li .what { flex: 1 1 0; font-size: 1rem }
b { font-size: 1.15rem; white-space: nowrap }

.in-bowl, .spare { display: flex; justify-content: space-between; align-items: baseline; margin: 0.5rem 0 0.75rem }
footer { display: grid; gap: 0.4rem; margin-top: auto }
footer p { margin: 0 }
.method { font: italic 1rem var(--font-heading); white-space: pre-line }
.next { padding: 0.45rem 0.6rem; background: var(--shaded); border-radius: 0.4rem; font-weight: 600 }
.next dl { display: block; margin: 0; padding-inline-start: 0.6rem }
.next dl div { display: flex; gap: 0.5rem; justify-content: space-between; align-items: baseline; padding-top: 0.2rem }
.next :is(dt, dd) { margin: 0; color: inherit; font: inherit }
.next dd { white-space: nowrap }
.next .keep { margin-top: 0.3rem; font-weight: 400 }

/* The border still marks a shortfall or an uneven load on paper, with no color. */
.shortfall, .uneven { padding: 0.45rem 0.6rem; color: var(--alarm); background: var(--alarm-wash); border: 1px solid; border-radius: 0.4rem }
.dividing footer { margin-top: 0 }
.shortfall { font-weight: 700 }
.uneven { margin: 0.6rem 0 0.2rem }
.uneven p { margin: 0 }

@media screen {
  label:has(:checked) :is(.what, b) { color: var(--muted-foreground); text-decoration: line-through }
}

/* On paper the cards are two abreast, with a line to cut along. */
@media print {
  .controls { display: none }
  .deck { grid-template-columns: 1fr 1fr; gap: 0 }
  .weighing-card { background: none; border: 1px dashed #777; border-radius: 0 }
  .next { padding: 0; background: none }
}
