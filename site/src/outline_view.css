.line {
  display: flex;
  flex: 1;
  align-items: center;
  gap: 0.5rem;
  min-width: 0;
  min-height: 1.9rem;
  padding: 0.1rem 0.5rem;
  border-radius: 6px;
  white-space: normal;
}

.title { min-width: 0; overflow-wrap: anywhere }
.branch .title { font-weight: 650 }
.held { background: var(--tint); box-shadow: inset 3px 0 var(--mark) }
.done .title { color: var(--muted-foreground); text-decoration: line-through }
.skills { display: flex; flex-wrap: wrap; gap: 0.25rem }

.minutes {
  display: flex;
  flex: none;
  align-items: center;
  gap: 0.3rem;
  margin-inline-start: auto;
  font-size: 0.85rem;
  font-variant-numeric: tabular-nums;
}

.branch .minutes { color: var(--muted-foreground) }

.who { display: flex; flex: none; flex-wrap: wrap; gap: 2px; width: 7.5rem; padding-inline-start: 0.5rem }

.holder, .state {
  display: flex;
  align-items: center;
  gap: 0.25rem;
  min-width: 0;
  font-size: 0.8rem;
  font-weight: 600;
}

.holder { padding: 0 0.5rem; border: 1px dashed var(--mark); border-radius: 1rem; color: var(--ink) }
.holder.claimed { border: 1px solid var(--ink); background: var(--ink); color: var(--sheet) }
.name { overflow: hidden; text-overflow: ellipsis; white-space: nowrap }
.state { color: var(--muted-foreground) }

/* A long title wraps, so the tree's rows can't have a fixed height. */
.outline :global([role=treeitem]) { position: relative; height: auto; padding-block: 1px }

/* A row's button lies over it, so that the columns stay put when the button appears. */
.outline :global(:has(> .add)) { position: absolute; inset-inline-end: 0.25rem }

.line { transition: opacity 150ms }
.dimmed { opacity: 0.35 }

.hint { margin: 0.75rem 0 0; color: var(--muted-foreground); font-size: 0.8rem }
