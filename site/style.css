@import "stet/look";

@palette { color: #b4491f; gray: warm }

:root {
  --font-heading: "Iowan Old Style", "Palatino Linotype", Palatino, Georgia, serif;
  --radius: 10px;
  --paper: #faf5ee;
  --sheet: #ffffff;
  --good: #22693f;
  --good-wash: #e9f5ec;
  --bad: #b3261e;
  --bad-wash: #fdecea;

  /* Each of these is an OKLCH lightness and chroma, to go with a dish's hue. */
  --dish-fill: 0.85 0.1;
  --dish-wash: 0.95 0.04;
  --dish-ink: 0.28 0.06;
}

@media screen and (prefers-color-scheme: dark) {
  :root {
    --paper: #171412;
    --sheet: #211d1a;
    --good: #7fd3a0;
    --good-wash: #17291e;
    --bad: #ff9d94;
    --bad-wash: #331b19;
    --dish-fill: 0.46 0.1;
    --dish-wash: 0.3 0.04;
    --dish-ink: 0.97 0.02;
  }
}

body { background: var(--paper) }
h1, h2 { font-family: var(--font-heading) }
.brand { font-family: var(--font-heading); font-size: 1.15rem }
.shell > header { padding-inline: 1.25rem }

.panel {
  display: grid;
  grid-template-columns: minmax(0, 1fr);
  gap: 0.9rem;
  padding: 1.1rem 1.2rem;
  border: 1px solid var(--border);
  border-radius: 14px;
  background: var(--sheet);
}

.panel > header { display: flex; flex-wrap: wrap; align-items: center; justify-content: space-between; gap: 0.5rem }
.panel h2 { font-size: 1.2rem }
.panel :is(h2, h3, p) { margin: 0 }

.swatch { flex: none; width: 0.75rem; height: 0.75rem; border-radius: 4px; background: oklch(0.74 0.13 var(--hue)); print-color-adjust: exact }

.search { flex: 0 1 14rem }
.recipe-choices [role="listbox"] { max-height: min(19rem, var(--available-height)); overflow-y: auto }

.row-buttons { position: relative; display: inline-flex }
.row-buttons button { margin-inline: 0 !important }

/* A form puts a field's message after its label, so in a dialog the two share a div. */
.pair { display: grid; grid-template-columns: repeat(2, minmax(0, 1fr)); gap: 0.75rem; align-items: start }
.pair input { min-width: 0; width: 100% }

@media print {
  /* The colors above are light on paper, so the text has to be dark, whatever the device prefers. */
  :root { color-scheme: light }
  body { background: none }
  .screen-only { display: none !important }
}
