.receipt {
  display: grid;
  grid-template-columns: auto minmax(2.5rem, 1fr) auto;
  column-gap: 1rem;
}
h3 { grid-column: 1 / -1; margin-bottom: 0.6rem; font-size: 1.2rem; overflow-wrap: anywhere; }
.receipt-row {
  grid-column: 1 / -1;
  display: grid;
  grid-template-columns: subgrid;
  align-items: center;
  padding-block: 0.45rem;
  border-top: 1px dashed var(--border);
}
.total { --bar-color: var(--muted-foreground); }
small { display: block; color: var(--muted-foreground); }
.amount { font-variant-numeric: tabular-nums; text-align: end; }
