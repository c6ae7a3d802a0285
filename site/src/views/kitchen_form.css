.appliance { display: flex; align-items: center }
.what { flex: 1; min-width: 0; overflow-wrap: anywhere }
.what small { display: block }

.picture {
  display: grid;
  flex: none;
  place-items: center;
  width: 2.2rem;
  height: 2.2rem;
  margin-right: 0.7rem;
  border-radius: 8px;
  background: var(--paper);
  color: var(--primary-text);
}

.allowances { display: grid; gap: 0.4rem; padding-top: 0.9rem; border-top: 1px solid var(--border) }
.allowances h3 { font-size: 0.95rem }
.allowances label { display: flex; align-items: center; justify-content: space-between; gap: 0.5rem; font-weight: 400 }
.allowances :global(input) { flex: none; width: 4rem; text-align: right }
