.dish {
  display: grid;
  gap: 0.4rem;
  padding: 0.55rem 0.4rem 0.65rem 0.75rem;
  border-left: 4px solid oklch(0.74 0.13 var(--hue));
  border-radius: 8px;
  background: var(--paper);
}

.blamed { background: var(--bad-wash) }
.top { display: flex; align-items: start }
.what { flex: 1; min-width: 0; overflow-wrap: anywhere }
.what small { display: block }

.amount { display: flex; flex-wrap: wrap; align-items: center; gap: 0.35rem }
.amount :global(:is(input, select)) { height: 1.9rem; min-height: 0; padding-block: 0 }
.amount :global(input) { width: 3.5rem; padding-inline: 0.4rem; text-align: right }
.amount select { width: auto }

.count { display: grid; flex: 1 1 9rem; gap: 0.2rem; padding-left: 0.2rem; font-size: 0.75rem }
.trays { display: flex; flex-wrap: wrap; gap: 2px }

/* Each tray is filled as far as its portions go. */
.trays i {
  width: 1rem;
  height: 0.55rem;
  border: 1px solid oklch(0.6 0.12 var(--hue));
  border-radius: 2px 2px 4px 4px;
  background: linear-gradient(90deg, oklch(0.76 0.13 var(--hue)) var(--full), transparent 0);
}

.by-wave { display: grid; grid-template-columns: repeat(auto-fill, minmax(4.6rem, 1fr)); gap: 0.35rem; margin: 0; padding: 0; font-size: 0.75rem; line-height: 1.3; list-style: none }
.by-wave li { display: grid; align-content: start; margin: 0; padding-left: 0.4rem; border-left: 1px solid var(--border) }
.fresh { display: flex; align-items: center; gap: 0.4rem; font-size: 0.8rem; font-weight: 400 }
