.verdict {
  --tone: var(--muted-foreground);
  display: grid;
  grid-template-columns: auto minmax(0, 1fr) auto;
  gap: 0 1rem;
  print-color-adjust: exact;
  padding: 1.1rem 1.2rem;
  border: 1px solid color-mix(in srgb, var(--tone) 35%, transparent);
  border-radius: 14px;
  background: var(--sheet);
}

.good { --tone: var(--good); background: var(--good-wash) }
.bad { --tone: var(--bad); background: var(--bad-wash) }

.mark {
  display: grid;
  place-items: center;
  width: 2.6rem;
  height: 2.6rem;
  border-radius: 50%;
  background: var(--tone);
  color: var(--sheet);
  font-size: 1.3rem;
}

.finding { display: grid; gap: 0.2rem }
h2 { font-size: 1.5rem; color: var(--tone); overflow-wrap: anywhere }
.finding > * { margin: 0 }
.advice { grid-column: 2 / -1 }

.next { align-self: start }
.moved, .reopened { margin: 0 }

@media screen and (max-width: 600px) {
  .verdict { grid-template-columns: auto minmax(0, 1fr) }
  .advice, .next { grid-column: 1 / -1 }
  .next { margin-block: 0.6rem }
}
