@import "stet/look";

@palette { color: #4b3fb0 }

:root {
  --font-heading: "Iowan Old Style", "Palatino Linotype", Charter, Georgia, serif;
  --radius: 10px;
  --paper: light-dark(#f7f3ec, #15131d);
  --sheet: light-dark(#fffefb, #1e1b28);
  --lamp: #ffcf70;
  --margin: max(clamp(0.75rem, 3vw, 2rem), 50vw - 41rem);
}

html, body { background: var(--paper) }

/* Each volunteer has a hue, and three shades are worked out from it. */
.color-0 { --hue: 255 }
.color-1 { --hue: 150 }
.color-2 { --hue: 355 }
.color-3 { --hue: 75 }
.color-4 { --hue: 305 }
.color-5 { --hue: 200 }
.color-6 { --hue: 40 }
.color-7 { --hue: 115 }
.color-8 { --hue: 280 }
.color-9 { --hue: 175 }
.color-10 { --hue: 330 }
.color-11 { --hue: 228 }

[class*="color-"] {
  --tint: light-dark(oklch(0.945 0.04 var(--hue)), oklch(0.31 0.05 var(--hue)));
  --mark: light-dark(oklch(0.68 0.14 var(--hue)), oklch(0.7 0.13 var(--hue)));
  --ink: light-dark(oklch(0.44 0.12 var(--hue)), oklch(0.86 0.09 var(--hue)));
}

.initial {
  display: inline-grid;
  flex: none;
  place-items: center;
  width: 1.85em;
  height: 1.85em;
  border-radius: 50%;
  background: var(--ink);
  color: var(--sheet);
  font-size: 0.72rem;
  font-weight: 700;
  line-height: 1;
}

.skill {
  padding: 0 0.4rem;
  border-radius: 4px;
  background: color-mix(in srgb, currentColor 10%, transparent);
  color: var(--muted-foreground);
  font-size: 0.75rem;
  font-weight: 400;
  white-space: nowrap;
}

.panel {
  min-width: 0;
  padding: 1rem;
  border: 1px solid var(--border);
  border-radius: 14px;
  background: var(--sheet);
}

.panel > header {
  display: flex;
  flex-wrap: wrap;
  align-items: center;
  gap: 0.5rem;
  margin-bottom: 0.75rem;
}

.panel > header h2, dialog h2 { margin: 0 auto 0 0; font-family: var(--font-heading); font-size: 1.35rem }

.field-pair {
  display: grid;
  grid-template-columns: repeat(auto-fit, minmax(11rem, 1fr));
  align-items: start;
  gap: 1rem;
}

@page { margin: 12mm }

@media print {
  :root { --paper: #fff; --sheet: #fff; print-color-adjust: exact }
  .toasts { display: none }
}
