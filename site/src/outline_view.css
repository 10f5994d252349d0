/* A long title wraps, so the tree's rows can't have a fixed height. */
.outline :global([role=treeitem]) { position: relative; height: auto; padding-block: 1px }

/* A row's button lies over it, so that the columns stay put when the button appears. */
.outline :global(:has(> .add)) { position: absolute; inset-inline-end: 0.25rem }

.hint { margin: 0.75rem 0 0; color: var(--muted-foreground); font-size: 0.8rem }

.outline { container-type: inline-size }
