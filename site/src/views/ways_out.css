p { margin: 0 }

/* The least heights keep the timeline still while advice is on its way. */
.ways-out { display: flex; flex-wrap: wrap; align-items: stretch; gap: 0.5rem; min-height: 3.4rem; margin-top: 0.8rem }
.ways-out > p { align-self: center }
.spare { display: flex; flex-wrap: wrap; gap: 0 0.5rem; min-height: 1.5em; margin-top: 0.2rem }
.spare button { height: auto; min-height: 0; white-space: normal; text-align: left }

.fix {
  display: flex;
  flex: 1 1 12rem;
  align-items: center;
  justify-content: start;
  gap: 0.6rem;
  padding: 0.45rem 0.75rem;
  border: 1px solid var(--border);
  border-radius: 10px;
  background: var(--sheet);
  text-align: left;
}

.fix:hover { border-color: var(--primary) }
.fix :global(svg) { flex: none; font-size: 1.2rem; color: var(--primary-text) }
.fix span { display: grid }
