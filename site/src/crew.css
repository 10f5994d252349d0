.crew { margin: 0; padding: 0; list-style: none }

.member {
  display: grid;
  gap: 0.4rem;
  margin: 0 -0.5rem;
  padding: 0.6rem 0.5rem;
  border-top: 1px solid var(--border);
}

.top, .bottom, .about, .here { display: flex; align-items: center; gap: 0.5rem }
.about { flex: 1; flex-wrap: wrap; gap: 0.25rem; min-width: 0 }
h3 { margin: 0 0.25rem 0 0; font-size: 1rem; overflow-wrap: anywhere }
.here { gap: 0.35rem; color: var(--muted-foreground); font-size: 0.8rem; font-weight: 400 }
.here input { margin: 0 }
.away .top :global(.initial) { background: var(--muted-foreground) }

.figures { flex: 1; margin: 0; color: var(--muted-foreground); font-size: 0.85rem }
.figures strong:not(.over) { color: var(--foreground) }
.over { display: block }
button.claimed { border-color: var(--ink); background: var(--ink); color: var(--sheet) }

/* Beside a long outline, the volunteers stay in sight. */
@media screen and (width > 60rem) {
  .panel { position: sticky; top: 0.75rem; max-height: calc(100dvh - 1.5rem); overflow-y: auto }
}
