.entry { display: flex; flex-wrap: wrap; align-items: center; gap: 0.15rem 0.4rem; min-width: 6.2rem; }
.entry-title { min-width: 10rem; }
.entry-count, .entry-cap { min-width: 4rem; }

.entry :global(input) {
  flex: 1;
  width: 0;
  min-width: 0;
  padding-inline: 0.45rem;
  text-align: end;
  font-variant-numeric: tabular-nums;
}
.entry-title :global(input) { text-align: start; }
.entry :global(.field-error) { width: 0; min-width: 100%; white-space: normal; text-align: start; }

@media (min-width: 40rem) {
  section :global(:is(td, th)) { padding-inline: 0.3rem; }
  section :global(:is(td, th):first-child) { padding-inline-start: 0.75rem; }
}

@media print {
  .entry { flex-wrap: nowrap; justify-content: end; white-space: nowrap; }
  .entry-title { justify-content: start; overflow-wrap: anywhere; white-space: normal; }
  .entry :global(.printed) { font-weight: inherit; }
}
