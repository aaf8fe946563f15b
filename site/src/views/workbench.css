header { display: flex; flex-wrap: wrap; gap: 0 1rem; align-items: baseline }
header p { margin: 0 }
header b { padding: 0.1rem 0.35rem; color: var(--ink); background: var(--ink-wash); border-radius: 0.3rem }

h1 { max-width: 100%; margin: 0 0 0 -0.4rem }

h1 input {
  width: auto;
  min-width: 8rem;
  max-width: 100%;
  height: auto;
  padding: 0 0.4rem;
  background: none;
  border-color: transparent;
  box-shadow: none;
  font: 700 1.8rem var(--font-heading);
  field-sizing: content;
}

h1 input:is(:hover, :focus) { background: var(--paper); border-color: var(--strong-rule) }

.workbench { display: flex; flex-direction: column; gap: 0.75rem }

/* With room to spare, the batch has a column of its own beside everything else. */
@media screen and (min-width: 76rem) {
  .workbench { position: relative; min-height: 44rem; padding-inline-end: 19rem }
  .beside { position: absolute; inset: 0 0 auto auto; width: 18rem; padding-bottom: 1rem }
}

@media print { header p { display: none } }
