.top-bar {
  display: flex;
  flex-wrap: wrap;
  gap: 0 2rem;
  align-items: center;
  padding: 0.25rem 1.25rem 0;
  background: var(--paper);
  border-bottom: 1px solid var(--strong-rule);
}

.wordmark {
  display: flex;
  gap: 0.45rem;
  align-items: center;
  color: var(--primary-text);
  font: 700 1.25rem var(--font-heading);
}

.history { display: flex; margin-inline-start: auto }

@media (max-width: 36rem) {
  .top-bar { padding-inline: 0.75rem }
  .screens { order: 1; width: 100% }
}

@media print { .top-bar { display: none } }
