.bar {
  position: relative;
  display: flex;
  height: 0.9rem;
  overflow: hidden;
  border-radius: 5px;
  background: color-mix(in srgb, currentColor 9%, transparent);
  print-color-adjust: exact;
}

.piece { flex: none; border-inline-end: 2px solid var(--sheet); background: var(--mark) }
.spent { background: var(--ink) }

.reading {
  background: repeating-linear-gradient(135deg, var(--mark) 0 2px, var(--tint) 2px 5px);
}

.overrun {
  position: absolute;
  inset: 0 0 0 auto;
  border-inline-start: 2px solid var(--foreground);
  background: var(--destructive-fill);
  pointer-events: none;
}
