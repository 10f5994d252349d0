p { margin: 0 }
fieldset { display: grid; gap: 0.3rem }
legend { display: flex; align-items: center; gap: 0.4rem; font-weight: 650 }
label { margin-inline-start: 1.75rem; font-weight: 400 }
