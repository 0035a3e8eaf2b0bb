section { font-variant-numeric: tabular-nums; }
small { display: inline-block; width: 3.2rem; color: var(--muted-foreground); font-weight: 400; text-align: end; }
.change { display: inline-grid; grid-template-columns: auto clamp(3rem, 11vw, 11rem); align-items: center; gap: 0.75rem; }
section :global(.group-name) { min-width: 7rem; }
.large small { display: block; width: auto; }
.large .change { grid-template-columns: auto; justify-items: end; gap: 0.3rem; }
.large .change > :global(.scale) { width: 7rem; }
.levy td { padding-block: 0.6rem; border-top: 1.5px solid; font-weight: 600; text-align: end; }
.levy td:first-child { text-align: start; }

@media screen and (max-width: 48rem) {
  .levy { display: block; }
  .levy td { display: flex; justify-content: space-between; width: 100%; padding-block: 0.25rem; border: 0; }
  .levy td:first-child { justify-content: start; }
  .levy .change { display: block; }
}
