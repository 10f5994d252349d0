.form-dialog { width: min(34rem, 100vw - 1.5rem); max-width: none }
h2 { margin: 0; font-family: var(--font-heading); font-size: 1.35rem }
.extra { margin-inline-end: auto }
.field { display: grid; gap: 0.35rem }
