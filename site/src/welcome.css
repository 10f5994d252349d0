.welcome {
  display: flex;
  flex-wrap: wrap;
  align-items: center;
  gap: 0.4rem 0.5rem;
  padding: 0.5rem var(--margin);
  background: light-dark(#ffeec8, #3a2f1a);
}

p { flex: 1 1 24rem; margin: 0 }
button:not(.ghost) { background: var(--sheet) }

@media print {
  .welcome { display: none }
}
