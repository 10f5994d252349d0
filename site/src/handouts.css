p, h2, ol, ul, li { margin: 0; padding: 0 }

.notice {
  display: flex;
  flex-wrap: wrap;
  align-items: center;
  gap: 0.5rem 1rem;
  margin-bottom: 1rem;
  color: var(--muted-foreground);
}

.cards { display: grid; grid-template-columns: repeat(auto-fill, minmax(min(22rem, 100%), 1fr)); gap: 1rem }

.handout {
  display: flex;
  flex-direction: column;
  gap: 0.75rem;
  padding: 0 1.1rem 1rem;
  overflow-wrap: anywhere;
  border: 1px solid var(--border);
  border-radius: 12px;
  background: var(--sheet);
  break-inside: avoid;
}

.organizer { --tint: var(--destructive-soft); --ink: var(--destructive) }

header {
  display: flex;
  align-items: end;
  justify-content: space-between;
  gap: 1rem;
  margin: 0 -1.1rem;
  padding: 0.75rem 1.1rem;
  border-radius: 11px 11px 0 0;
  background: var(--tint);
  color: var(--ink);
}

h2 { font-family: var(--font-heading); font-size: 1.6rem }
.occasion { font-size: 0.8rem }
.total { font-weight: 650; white-space: nowrap }

ol, ul { display: grid; gap: 0.6rem; list-style: none }
li { display: flex; gap: 0.5rem }
li > div { flex: 1; min-width: 0 }
li > :global(svg) { flex: none; margin-top: 0.2em; color: var(--ink) }
.start, .length { flex: none; color: var(--muted-foreground); font-variant-numeric: tabular-nums }
.beside { display: grid; flex: none; align-content: start; justify-items: end }
.claimed { color: var(--ink); font-size: 0.8em; font-weight: 650 }
.what { font-weight: 650 }
.reading .what { font-weight: 400 }
.where, .notes, footer { color: var(--muted-foreground); font-size: 0.88em }
.notes { white-space: pre-line }
footer { margin-top: auto; padding-top: 0.6rem; border-top: 1px dashed var(--border) }

@media print {
  .notice { display: none }
  .cards { grid-template-columns: 1fr 1fr; gap: 5mm; font-size: 9.5pt }
  .handout { border: 1px dashed #888 }
}
