.sky {
  padding: 1rem max(var(--gutter), 50% - 41rem);
  background: linear-gradient(105deg, #191642, #35286e 55%, #7c3f73 85%, #b85c5c);
  color: #fff;
}

.brand { margin: 0; color: var(--lamp); font-size: 0.85rem; font-weight: 600 }

h1 { margin: 0; font-size: clamp(1.5rem, 3vw, 2rem); overflow-wrap: anywhere }

main { padding: 1rem max(var(--gutter), 50% - 41rem) 3rem }

.board {
  display: grid;
  grid-template-columns: minmax(0, 1fr) minmax(20rem, 27rem);
  align-items: start;
  gap: 1rem;
}

@media (max-width: 60rem) {
  .board { grid-template-columns: minmax(0, 1fr) }
}
