.notice {
  display: flex;
  flex-wrap: wrap;
  gap: 0.5rem 0.75rem;
  align-items: center;
  padding: 0.7rem 1rem;
  border: 1px solid var(--tone);
  border-radius: 0.75rem;
}

.notice > div { flex: 1 1 16rem }
.notice > :global(svg) { flex: none; width: 1.5rem; height: 1.5rem; color: var(--tone) }
strong { color: var(--tone) }
p { margin: 0.1rem 0 0 }

/* The cause stays in view, however far down the page the figure was typed. */
.refusal { --tone: var(--alarm); position: sticky; top: 0.5rem; z-index: 2; background: var(--alarm-wash) }
.refusal :global(button) { background: var(--paper); border: 1px solid var(--tone) }

.caution { --tone: light-dark(#7a5600, #f0c765); background: light-dark(#fff5d6, #3a3015) }
