p { margin: 0; font-size: 0.85rem }

.products > :global(li) { gap: 0; padding: 0.3rem 0.3rem 0.3rem 0; border-color: var(--strong-rule) }

.product { display: grid; flex: 1; grid-template-columns: 1fr 1fr; gap: 0.25rem; min-width: 0 }
.product :global(input) { width: 100%; min-width: 0; height: 2rem; min-height: 0; padding-block: 0 }

.product .with-unit :global(.figure) { padding-inline: 0.1rem 3.1rem }
.unit { inset-inline-end: 0.35rem; font-size: 0.75rem; font-weight: 400 }

.heading { display: flex; grid-column: 1 / -1; gap: 0.25rem; align-items: center }
.heading input { font-weight: 600; text-overflow: ellipsis }
.heading button { flex: none; width: 2rem; height: 2rem; min-height: 0 }

.made { display: flex; grid-column: 1 / -1; gap: 0.35rem; align-items: center; padding: 0.1rem 0.5rem }
.short { color: var(--alarm); background: var(--alarm-wash); border-radius: 0.3rem; font-weight: 700 }

#add-product { justify-self: start }

@media print { #add-product, .heading button { display: none } }
