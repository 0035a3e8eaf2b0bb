.samples { display: flex; flex-wrap: wrap; align-items: start; gap: 1rem; }
.choices { flex: 2 1 20rem; display: grid; gap: 2px; border: 0; box-shadow: none; }
.choices :global([role=tab]) {
  display: grid;
  grid-template-columns: minmax(0, 1fr) auto minmax(4.2rem, auto);
  width: 100%;
  min-height: 2.9rem;
  margin: 0;
  padding-inline: 0.75rem;
  border: 1px solid transparent;
  border-radius: var(--radius);
  box-shadow: none;
  color: inherit;
}
.choices :global([aria-selected=true]) { border-color: var(--primary); background: var(--card); }
.number { padding: 0 0 0.3rem 1.1rem; color: var(--muted-foreground); font-weight: 400; line-height: 1.2; overflow-wrap: anywhere; text-align: start; white-space: normal; }
.choices :global([role=tab]) > span:first-child { display: grid; justify-items: start; min-width: 0; }
.amount { font-variant-numeric: tabular-nums; text-align: end; }

.sample { flex: 3 1 26rem; margin: 0; }

@media screen {
  .choices { max-height: 28rem; overflow-y: auto; }
}
