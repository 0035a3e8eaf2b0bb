.entry { display: flex; flex-wrap: wrap; align-items: center; column-gap: 0.4rem; min-width: 5.5rem; }
.entry-title { min-width: 8rem; }
.entry-count, .entry-cap { min-width: 4rem; }

.entry :global(:is(input, textarea)) { flex: 1; width: 0; min-width: 0; padding-inline: 0.45rem; }
.entry :global(input) { text-align: end; font-variant-numeric: tabular-nums; }
.entry :global(textarea) { min-height: 0; max-height: none; resize: none; }
.entry :global(.field-error) { width: 0; min-width: 100%; margin-top: 0.15rem; white-space: normal; text-align: start; }
.entry :global(.printed) { font-weight: inherit; }
.loaded-total { flex: 1; font-variant-numeric: tabular-nums; line-height: 1.2; text-align: end; white-space: nowrap; }
.loaded-total small { display: block; color: var(--muted-foreground); }
.notes { display: grid; gap: 0.25rem; overflow-wrap: anywhere; }
.notes p { margin: 0; }

/* An unseen copy of each figure makes its column wide enough. The names wrap in what's left. */
@media screen {
  .loaded-total { padding-inline: 0.55rem; }
  .entry:not(.entry-title) :global(.printed) {
    display: block;
    visibility: hidden;
    flex-basis: 100%;
    height: 0;
    overflow-y: clip;
    padding-inline: 0.55rem;
    font-variant-numeric: tabular-nums;
    white-space: nowrap;
  }
}

/* Up to this width, data_table draws each row as a card. */
@media print, (width > 48rem) {
  section :global(:is(td, th)) { padding-inline: 0.2rem; }
  section :global(th) { padding-inline-start: 0.5rem; }
  section :global(:is(td, th):first-child) { width: 100%; padding-inline-start: 0.75rem; }
  .crowded :global(table) { zoom: 0.78; }
}

@media print {
  .entry { flex-wrap: nowrap; justify-content: end; white-space: nowrap; }
  .entry-title { justify-content: start; overflow-wrap: anywhere; white-space: normal; }
}
