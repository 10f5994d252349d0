.sky {
  padding: 1rem var(--margin) 1.1rem;
  background: linear-gradient(105deg, #191642, #35286e 50%, #733c70 82%, #a04f58);
  color: #fff;
}

.bar { display: flex; flex-wrap: wrap; align-items: start; gap: 0.5rem 1rem }
.names { flex: 1 1 10rem; min-width: 0 }
.product { margin: 0; color: var(--lamp); font-size: 0.85rem; font-weight: 600 }
h1 { margin: 0; font-size: clamp(1.5rem, 3vw, 2rem); overflow-wrap: anywhere }

.tools { display: flex; gap: 0.4rem }
.tools > :global(button) { border-color: transparent; background: #ffffff22; color: #fff }
.tools > :global(button:hover:enabled) { background: #ffffff3d }

.totals { display: flex; flex-wrap: wrap; gap: 0.4rem 2.25rem; margin: 0.6rem 0 0 }
.totals div { display: flex; flex-direction: row-reverse; align-items: baseline; gap: 0.4rem }
dd { margin: 0; font-size: 1.15rem; font-weight: 650; white-space: nowrap }
dt { margin: 0; color: #e0d9f5; font-size: 0.85rem; font-weight: 400 }
.lamp { color: var(--lamp) }

@media (max-width: 40rem) {
  .totals { display: grid; grid-template-columns: 1fr 1fr; column-gap: 1rem }
  .totals div { flex-direction: column-reverse; gap: 0 }
}

@media print {
  .sky { display: none }
}
