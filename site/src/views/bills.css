.samples { display: flex; flex-wrap: wrap; align-items: start; gap: 1rem; }
.choices { flex: 2 1 20rem; display: grid; gap: 2px; border: 0; box-shadow: none; }
.choices :global([role=tab]) {
  display: grid;
  grid-template-columns: minmax(0, 1fr) auto minmax(4.2rem, auto);
  width: 100%;
  min-height: 2.9rem;
  margin: 0;
  padding-inline: 0.75rem;
  border: 1px solid transparent;
  border-radius: var(--radius);
  box-shadow: none;
  color: inherit;
}
.choices :global([aria-selected=true]) { border-color: var(--primary); background: var(--card); }
.number { padding-inline-start: 1.1rem; font-weight: 400; line-height: 1.2; overflow-wrap: anywhere; text-align: start; white-space: normal; }
.choices :global([role=tab]) > span:first-child { display: grid; justify-items: start; min-width: 0; }
.amount { font-variant-numeric: tabular-nums; text-align: end; }

.receipt {
  flex: 3 1 26rem;
  display: grid;
  grid-template-columns: auto minmax(2.5rem, 1fr) auto;
  column-gap: 1rem;
  margin: 0;
}
h3 { grid-column: 1 / -1; margin-bottom: 0.6rem; font-size: 1.2rem; overflow-wrap: anywhere; }
.step {
  grid-column: 1 / -1;
  display: grid;
  grid-template-columns: subgrid;
  align-items: center;
  padding-block: 0.45rem;
  border-top: 1px dashed var(--border);
}
.total { --bar-color: var(--muted-foreground); }
small { display: block; color: var(--muted-foreground); }

@media screen {
  .choices { max-height: 28rem; overflow-y: auto; }
}
