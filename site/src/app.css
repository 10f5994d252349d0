main { padding: 1rem var(--margin) 3rem }

.board {
  display: grid;
  grid-template-columns: minmax(0, 1fr) minmax(20rem, 27rem);
  align-items: start;
  gap: 1rem;
}

@media (max-width: 60rem) {
  .board { grid-template-columns: minmax(0, 1fr) }
}
