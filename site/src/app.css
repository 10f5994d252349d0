main { padding: 0.75rem var(--margin) 3rem }
main :global([role=tabpanel]) { padding: 0 }

.toolbar { display: flex; flex-wrap: wrap; align-items: center; gap: 0.5rem; margin-bottom: 0.75rem }
.toolbar > button:not(.primary) { border: 1px solid var(--border); background: var(--sheet) }
.toolbar :global([role=tablist]) { margin-inline-end: auto }

.board {
  display: grid;
  grid-template-columns: minmax(0, 1fr) minmax(20rem, 27rem);
  align-items: start;
  gap: 1rem;
}

@media (max-width: 60rem) {
  .board { grid-template-columns: minmax(0, 1fr) }
}

@media print {
  main { padding: 0 }
  .toolbar { display: none }
}
