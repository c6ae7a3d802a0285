.lists { display: grid; grid-template-columns: repeat(auto-fit, minmax(16rem, 1fr)); gap: 1rem }
.lists .panel { align-content: start }
ul { display: grid; gap: 0.35rem; margin: 0; padding: 0; list-style: none }
li { display: flex; align-items: baseline; gap: 0.5rem; margin: 0 }
.item { flex: 1; min-width: 0; overflow-wrap: anywhere }
.filling { display: block; text-wrap: balance }

.time { font-variant-numeric: tabular-nums; white-space: nowrap }
.task { display: flex; align-items: baseline; gap: 0.5rem }
.serving-step { font-weight: 700 }
.line { display: block }
.line + .line { margin-top: 0.25rem }
.steps :global(td) { height: auto; padding-block: 0.35rem }
.steps :global(tr:has(.serving-step)) { --row-background: var(--good-wash) }

/* A phone has no room for a third column, so the place goes under the task. */
.place { display: none; font-weight: 400 }

@media screen and (max-width: 700px) {
  .place { display: block }
  .steps :global(:is(th, td):nth-child(3)) { display: none }
}
