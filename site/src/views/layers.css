.layers {
  display: grid;
  gap: 3px;
  padding: 1rem;
  background: var(--paper);
  border: 1px solid var(--strong-rule);
  border-radius: 0.75rem;
  break-inside: avoid;
  print-color-adjust: exact;
}

header { display: flex; flex-wrap: wrap; gap: 0 1rem; align-items: baseline; margin-bottom: 0.6rem }
header p { margin: 0 }

.layer { display: grid; grid-template-columns: min(9rem, 28%) minmax(0, 1fr); gap: 0.5rem; align-items: center }
.layer-name { overflow: hidden; line-height: 1.15; text-overflow: ellipsis }
.bar { display: flex; height: 2rem }

.band {
  container-type: inline-size;
  align-content: center;
  border-radius: 0.25rem;
  box-shadow: inset -1px 0 var(--paper);
  color: #2a1c0c;
  font-size: 0.8rem;
  text-align: center;
}

.band span { display: block; overflow: hidden; text-overflow: ellipsis; white-space: nowrap }

/* A band that is too narrow for its name still has its tooltip. */
@container (max-width: 2.6rem) { .band span { display: none } }

@media (prefers-reduced-motion: no-preference) {
  .bar > span { transition: width 0.3s }
}

.stuff-earlier { background: repeating-linear-gradient(135deg, #cfa877 0 5px, #d9b88c 5px 10px) }
.stuff-flour { background: #ead9b4 }
.stuff-water { background: #a9cde6 }
.stuff-rest { background: #f6d25c }
.stuff-pieces { background: #e09a3e }
.band.stuff-pieces:nth-child(odd) { background: #efb868 }
.stuff-lost { background: #a8a098 }

.key {
  display: flex;
  flex-wrap: wrap;
  gap: 0.2rem 1rem;
  margin: 0.6rem 0 0;
  padding: 0;
  color: var(--muted-foreground);
  font-size: 0.8rem;
  list-style: none;
}

.key li { display: flex; gap: 0.35rem; align-items: center; margin: 0 }
.swatch { width: 0.8rem; height: 0.8rem; border-radius: 0.2rem }
