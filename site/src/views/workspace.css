.workspace { padding: 0; scroll-margin-top: 4rem }
.both { padding: 0 }

.form, .result {
  display: grid;
  grid-template-columns: minmax(0, 1fr);
  gap: 1rem;
  align-content: start;
  padding: 1rem;
}

header { display: flex; flex-wrap: wrap; align-items: center; justify-content: space-between; gap: 0.75rem }
h1 { font-size: 1.9rem; overflow-wrap: anywhere }
hgroup p { color: var(--muted-foreground); overflow-wrap: anywhere }

@media screen and (max-width: 999.98px) {
  .sides { position: sticky; top: 3.25rem; z-index: 3; padding-inline: 1rem; background: var(--paper) }
  .sides :global([role="tab"]) { flex: 1; justify-content: center }
  .on-form .result, .workspace:not(.on-form) .form { display: none }
}

/* Each side scrolls by itself, so that the verdict stays in sight while the form is filled in. */
@media screen and (min-width: 1000px) {
  .sides { display: none }
  .both { display: grid; grid-template-columns: 28rem minmax(0, 1fr); height: calc(100dvh - var(--look-bars)) }
  .form, .result { position: relative; overflow-y: auto; padding: 1.25rem; scrollbar-width: thin; scrollbar-color: var(--border) transparent }
  .form { padding-right: 0.6rem }
  .result { padding-left: 0.9rem }
}

@media print { .result { padding: 0 } }
