.batch {
  display: grid;
  grid-template-columns: repeat(auto-fit, minmax(14rem, 1fr));
  gap: 1.25rem 2rem;
  align-items: start;
  padding: 1rem;
  background: var(--paper);
  border: 1px solid var(--strong-rule);
  border-radius: 0.75rem;
}

section { display: grid; gap: 0.4rem }

.need { margin: 0; color: var(--alarm); font-weight: 600; overflow-wrap: anywhere }

.account { display: grid; gap: 0.2rem; margin: 0; font-variant-numeric: tabular-nums }
.account div { display: flex; justify-content: space-between; gap: 1rem }
.account :is(dt, dd) { margin: 0; color: inherit; font-size: inherit; font-weight: inherit }
.account dt { overflow-wrap: anywhere }
.account dd { white-space: nowrap }

.account div:last-child {
  padding-top: 0.3rem;
  border-top: 1px solid var(--strong-rule);
  font-weight: 700;
}
