.now { font-variant-numeric: tabular-nums }
.controls { display: flex; flex: 1 1 16rem; align-items: center; gap: 0.75rem; max-width: 30rem }
.controls input { flex: 1; min-width: 0 }
.controls button { width: 5.5rem }

.room { display: grid; grid-template-columns: repeat(auto-fill, minmax(10.5rem, 1fr)); gap: 1rem; align-items: end }
.unit { display: grid; grid-template-columns: minmax(0, 1fr); gap: 0.4rem; margin: 0 }
figcaption { font-size: 0.82rem; font-weight: 600; color: var(--foreground); text-align: center; overflow-wrap: anywhere }

/* The appliances are steel and glass in light and dark alike. */
.case { padding: 0.45rem; border-radius: 10px 10px 6px 6px; background: linear-gradient(100deg, #cfd2d4, #eceeef 45%, #bfc3c6); box-shadow: inset 0 0 0 1px #9da2a6, 0 2px 4px #0003 }
.fascia { display: flex; align-items: center; justify-content: space-between; margin-bottom: 0.4rem }
.readout { min-width: 3.9rem; padding: 0.05rem 0.4rem; border-radius: 4px; background: #1c1917; color: #a8a29e; font: 600 0.75rem/1.5 var(--font-mono, monospace); text-align: center }
.hot .readout { color: #ffb454 }
.knobs { width: 2.4rem; height: 0.9rem; background: radial-gradient(circle, #44403c 0.36rem, transparent 0.42rem) 0 50% / 1.2rem 100% }

.window { display: grid; grid-template-columns: minmax(0, 1fr); margin: 0; padding: 0.3rem 0.35rem 0.45rem; border-radius: 6px; background: #292524; list-style: none; transition: background-color 0.3s, box-shadow 0.3s }
.window li { height: 1.45rem; margin: 0; padding: 0.25rem 0.15rem 0; border-bottom: 2px solid #78716c }
.hot .window { background: #5a2510; box-shadow: inset 0 -0.6rem 1.6rem #f97316aa }
.hot.cabinet .window { background: #43341a; box-shadow: inset 0 -0.6rem 1.6rem #eab30855 }

.tray { display: flex; justify-content: space-between; gap: 0.3rem; height: 1.08rem; padding: 0 0.35rem; border-radius: 2px 2px 6px 6px; background: oklch(0.85 0.1 var(--hue)); color: oklch(0.28 0.06 var(--hue)); font-size: 0.68rem; line-height: 1.08rem; white-space: nowrap }
.tray span { overflow: hidden; text-overflow: ellipsis }
.tray small { font-size: inherit; font-weight: 650; color: inherit }
.pile { display: grid; grid-template-columns: minmax(0, 1fr); gap: 2px; padding: 0 0.6rem; border-bottom: 0.5rem solid #b08457 }

@media (max-width: 600px) { .room { grid-template-columns: repeat(2, minmax(0, 1fr)) } }
