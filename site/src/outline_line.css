.line {
  display: flex;
  flex: 1;
  align-items: center;
  gap: 0.5rem;
  min-width: 0;
  min-height: 1.9rem;
  padding: 0.1rem 0.5rem;
  border-radius: 6px;
  white-space: normal;
  transition: opacity 150ms;
}

.title { min-width: 0; overflow-wrap: anywhere }
.words { display: grid; min-width: 0 }
.after { color: var(--muted-foreground); font-size: 0.78rem; overflow-wrap: anywhere }
.branch .title { font-weight: 650 }
.held { background: var(--tint); box-shadow: inset 3px 0 var(--mark) }
.dimmed { opacity: 0.35 }
.done .title { color: var(--muted-foreground); text-decoration: line-through }
.skills { display: flex; flex-wrap: wrap; gap: 0.25rem }

.minutes {
  display: flex;
  flex: none;
  align-items: center;
  gap: 0.3rem;
  margin-inline-start: auto;
  font-size: 0.85rem;
  font-variant-numeric: tabular-nums;
}

.branch .minutes { color: var(--muted-foreground) }

.who { display: flex; flex: none; flex-wrap: wrap; gap: 2px; width: 7.5rem; padding-inline-start: 0.5rem }

.holder, .state {
  display: flex;
  align-items: center;
  gap: 0.25rem;
  min-width: 0;
  font-size: 0.8rem;
  font-weight: 600;
}

.holder { padding: 0 0.5rem; border: 1px dashed var(--mark); border-radius: 1rem; color: var(--ink) }
.holder.claimed { border: 1px solid var(--ink); background: var(--ink); color: var(--sheet) }
.name { overflow: hidden; text-overflow: ellipsis; white-space: nowrap }
.state { color: var(--muted-foreground) }
.doer { color: var(--ink) }

/* Where it's narrow, a task's title has a line to itself. */
@container (width < 40rem) {
  .line { flex-wrap: wrap; gap: 0.1rem 0.5rem; padding-block: 0.3rem }
  .words { flex-basis: 100% }
  .minutes { order: 1; margin: 0 }
  .skills { order: 2 }
  .who { flex: 0 1 auto; order: 3; width: auto; min-width: 0; margin-inline-start: auto; padding: 0 }
}
