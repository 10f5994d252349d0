.form-dialog { width: min(34rem, 100vw - 1.5rem); max-width: none }
.extra { margin-inline-end: auto }
.field { display: grid; gap: 0.35rem }
