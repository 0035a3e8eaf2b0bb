section.panel { gap: 0; }
header { display: flex; flex-wrap: wrap; align-items: start; gap: 0.5rem 1rem; }
hgroup { flex: 1 1 20rem; }
button.primary { min-width: 10rem; }
.readout, .lanes { font-variant-numeric: tabular-nums; }
.readout b { color: var(--foreground); }

/* Its line is kept while it's empty, so that the slider stays under the pointer. */
.forbidden { display: block; min-height: 1lh; font-weight: 600; }

/* The plot, the slider and the tracks share a column, and so a scale. */
.lanes { display: grid; grid-template-columns: minmax(8.5rem, max-content) minmax(0, 1fr) 6rem 7.5rem; align-items: center; column-gap: 0.75rem; }
label { grid-column: 1; }
input { grid-column: 2; width: calc(100% + 1rem); max-width: none; margin: 0.4rem -0.5rem; }
.caption { grid-column: 3; color: var(--muted-foreground); font-size: 0.8rem; text-align: end; }

.lane { grid-column: 1 / -1; display: grid; grid-template-columns: subgrid; align-items: center; min-height: 1.6rem; }
.track { position: relative; height: 0.6rem; border-radius: 3px; background: var(--muted); }
.track > div { position: absolute; height: 100%; border-radius: 3px; }
.rising { background: currentColor; }
.held { background: repeating-linear-gradient(135deg, currentColor 0 2px, transparent 2px 5px); }
.track > .stop {
  top: 50%;
  display: grid;
  place-items: center;
  width: 1.2rem;
  height: 1.2rem;
  translate: -50% -50%;
  border: 1px solid var(--border);
  border-radius: 50%;
  background: var(--card);
  color: var(--muted-foreground);
  transition: background 0.2s, color 0.2s;
}
.stop :global(svg) { width: 0.7rem; height: 0.7rem; }
.at-cap .stop { background: var(--foreground); color: var(--card); }
.due { justify-self: end; }
.state { color: var(--muted-foreground); font-size: 0.8rem; }
.at-cap .state { color: inherit; font-weight: 600; }

@media screen and (width > 44rem) {
  .lanes.loaded { grid-template-columns: minmax(8.5rem, max-content) minmax(0, 1fr) 6rem 11rem; }
  .lane :global(.group-name) { max-width: min(16rem, 20vw); }
}

@media screen and (max-width: 44rem) {
  .readout { min-height: 2lh; }
  .readout:has(.forbidden) { min-height: 3lh; }
  .lanes { grid-template-columns: 2.4rem minmax(0, 1fr); padding-right: 0.5rem; }
  label { font-size: 0.75rem; line-height: 1.1; }
  .caption { display: none; }
  .lane { grid-column: 2; grid-template-columns: minmax(0, 1fr) auto; gap: 0.25rem; margin-top: 0.5rem; }
  .track { grid-area: 2 / 1 / 3 / 3; }
}

@media print {
  .lanes { grid-template-columns: 13rem minmax(0, 1fr) auto auto; }
  .caption { align-self: end; }
}
