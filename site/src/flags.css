.flag {
  display: inline-flex;
  align-items: center;
  gap: 0.25rem;
  font-size: 0.8rem;
  font-weight: 600;
  white-space: nowrap;
}
.lacking, .held-up { white-space: normal }
.lacking :global(svg), .held-up :global(svg) { flex: none }
