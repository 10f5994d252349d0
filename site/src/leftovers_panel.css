.leftovers { margin: 0; padding: 0; list-style: none }

li {
  display: flex;
  flex-wrap: wrap;
  align-items: center;
  gap: 0.25rem 0.75rem;
  margin: 0;
  padding: 0.6rem 0;
  border-top: 1px solid var(--border);
}

li :global(.flag) { width: 6.5rem }
li div { flex: 1 1 14rem; min-width: 0; overflow-wrap: anywhere }
li p { margin: 0; color: var(--muted-foreground); font-size: 0.85rem }
