p { margin: 0 }
.source { display: grid; gap: 0.4rem; min-width: 0; --code-min-height: 12rem; --code-max-height: 40dvh }
