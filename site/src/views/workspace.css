.workspace { display: grid; grid-template-columns: minmax(0, 1fr); padding: 0 }

.form, .result {
  display: grid;
  grid-template-columns: minmax(0, 1fr);
  gap: 1rem;
  align-content: start;
  padding: 1rem;
}

header { display: flex; flex-wrap: wrap; align-items: center; justify-content: space-between; gap: 0.75rem }
h1 { font-size: 1.9rem; overflow-wrap: anywhere }
hgroup p { color: var(--muted-foreground) }

/* Each side scrolls by itself, so that the verdict stays in sight while the form is filled in. */
@media screen and (min-width: 1000px) {
  .workspace { grid-template-columns: 28rem minmax(0, 1fr); height: calc(100dvh - var(--look-bars)) }
  .form, .result { position: relative; grid-row: 1; overflow-y: auto; padding: 1.25rem }
  .form { grid-column: 1; padding-right: 0.6rem }
  .result { grid-column: 2; padding-left: 0.9rem }
}
