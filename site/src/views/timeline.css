.scroller { overflow-x: auto }

.timeline {
  --names: 6.5rem;
  --row: 1.25rem;
  --flag-height: 1.4rem;
  --flags: calc(var(--top-row) * var(--flag-height));
  position: relative;
  display: grid;
  gap: 0.6rem;
  min-width: 26rem;
  padding: calc(2rem + var(--flags)) 0 1.6rem;
  print-color-adjust: exact;
}

.backdrop { position: absolute; inset: calc(1.5rem + var(--flags)) 0 1.3rem var(--names) }
.backdrop > div { position: absolute; top: 0; bottom: 0 }
.backdrop span { position: absolute; font-size: 0.72rem; white-space: nowrap }

.setup { background: repeating-linear-gradient(135deg, var(--border) 0 1px, transparent 1px 7px) }
.tick { border-left: 1px solid var(--border) }
.tick span { top: calc(100% + 0.2rem); translate: -50%; color: var(--muted-foreground) }
.servings { z-index: 1; container-type: inline-size; pointer-events: none }
.serving { margin-top: calc(var(--flag-row) * var(--flag-height) * -1); border-left: 2px solid var(--foreground) }
.serving.wave { border-left: 1px solid color-mix(in srgb, var(--foreground) 60%, transparent) }

.playhead { z-index: 1; border-left: 1px solid color-mix(in srgb, var(--primary) 45%, transparent); pointer-events: none }
.playhead::after { content: ""; position: absolute; bottom: -2px; left: -5.5px; border: 5px solid transparent; border-bottom: 7px solid var(--primary) }

/* A label that outgrows its room loses the end of its name, and never its count. */
.serving span {
  z-index: 1;
  right: 0;
  bottom: 100%;
  display: flex;
  box-sizing: border-box;
  max-width: calc(var(--flag-width) * 1cqw);
  padding: 0.1rem 0.5rem;
  border-radius: 6px 6px 0 6px;
  background: var(--foreground);
  color: var(--sheet);
}

.serving b { font-weight: 600; white-space: pre }
.course-name { overflow: hidden; text-overflow: ellipsis }
.points-right span { right: auto; left: -1px; border-radius: 6px 6px 6px 0 }

.lane { display: grid; grid-template-columns: var(--names) minmax(0, 1fr); break-inside: avoid }
.name { padding-right: 0.5rem; font-size: 0.82rem; line-height: 1.25; overflow-wrap: anywhere }
.name strong { display: block }

.shelves {
  --shelves: 1;
  --shelf: 0;
  --wash: color-mix(in srgb, var(--foreground) 5%, transparent);
  position: relative;
  height: calc(var(--shelves) * var(--row));
  background: linear-gradient(var(--wash) calc(100% - 2px), transparent 0) 0 0 / 100% var(--row);
}

.block {
  position: absolute;
  top: calc(var(--shelf) * var(--row));
  height: calc(var(--shelves) * var(--row) - 2px);
  overflow: hidden;
  padding: 0.15rem 0.25rem;
  border-radius: 5px;
  background: oklch(var(--dish-fill) var(--hue));
  box-shadow: inset 0 0 0 1px oklch(0.64 0.12 var(--hue));
  color: oklch(var(--dish-ink) var(--hue));
  font-size: 0.7rem;
  line-height: 1.15;
}

.block > * { display: block; overflow: hidden; text-overflow: ellipsis }
.block.single { text-overflow: ellipsis; white-space: nowrap }
.block.single > * { display: inline }
.block.holding { background: oklch(var(--dish-wash) var(--hue)) }

.left-out { color: var(--bad) }

/* A block that's too short for its words grows to the left, and then to the right. */
.left-out .shelves { display: flex; justify-content: end; background: none }
.left-out .shelves::after { content: ""; flex: 0 1 var(--after) }

.left-out .block {
  position: relative;
  z-index: 2;
  flex: none;
  max-width: 100%;
  outline: 1.5px dashed var(--bad);
  outline-offset: -1px;
  background: var(--bad-wash);
  box-shadow: none;
  color: var(--bad);
}

.legend { display: flex; flex-wrap: wrap; gap: 0.25rem 1rem; margin: 0; padding: 0; font-size: 0.8rem; list-style: none }
.legend li { display: flex; align-items: center; gap: 0.4rem; margin: 0 }

/* A phone shows the whole evening at once, and leaves the legend to name the narrow blocks. */
@media screen and (max-width: 700px) {
  .timeline { --names: 0rem; min-width: 0; margin-inline: 1.3rem }
  .scroller { margin-inline: -1.1rem }
  .lane { grid-template-columns: minmax(0, 1fr); gap: 0.15rem }
  .name { z-index: 2; justify-self: start; background: var(--sheet) }
  .name strong { display: inline; margin-right: 0.3rem }
  .block.single { text-overflow: clip }
  .tick:nth-child(even) span, .timeline .block > span { display: none }
  .block { padding-inline: 0.1rem; font-size: 0.6rem }
}

/* Paper can't scroll. */
@media print { .timeline { min-width: 0; break-inside: avoid } }
