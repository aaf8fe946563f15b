.book-controls { display: flex; flex-wrap: wrap; gap: 0.5rem; align-items: center }
.book-controls > :global(:first-child) { margin-inline-end: auto }

.book {
  padding: 0.25rem 0.75rem;
  background: var(--paper);
  border: 1px solid var(--strong-rule);
  border-radius: 0.75rem;
  --row-background: var(--paper);
}

.link { font: 600 1.1rem var(--font-heading) }
.actions { display: inline-flex; gap: 0.25rem }
.actions button { flex: none; width: 2.25rem; margin-inline: 0 }
.badge { margin-inline-start: 0.5rem }
p { margin: 0 }
