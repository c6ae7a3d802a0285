.part-fill { display: flex; align-items: center; gap: 0.5rem; font-weight: 400 }

.course { display: grid; grid-template-columns: minmax(0, 1fr); gap: 0.5rem; padding-top: 0.9rem; border-top: 1px solid var(--border) }
.heading { display: grid; grid-template-columns: minmax(0, 1fr) auto auto; gap: 0.4rem }
.heading input:first-child { width: 100%; border-color: transparent; background: none; box-shadow: none; padding-left: 0.3rem; font-size: 1.05rem; font-weight: 650 }
.heading input:first-child:hover { border-color: var(--border) }

.waves { display: flex; flex-wrap: wrap; gap: 0.35rem 1rem; padding-left: 0.3rem }
.waves label { display: flex; align-items: center; gap: 0.5rem; font-weight: 400 }
.waves :global(input) { width: 3rem; height: 1.9rem; min-height: 0; padding: 0 0.4rem; text-align: right }

.picker { display: flex; gap: 0.4rem }
.picker :global(input) { flex: 1; min-width: 0; border-style: dashed }
.choice { display: grid }
