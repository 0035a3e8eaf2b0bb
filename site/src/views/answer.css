h2 { font-size: clamp(1.7rem, 3.1vw, 2.6rem); line-height: 1.12; text-wrap: balance; }
hgroup p { max-width: none; font-size: 1.05rem; }

.figures { display: flex; flex-wrap: wrap; gap: 1rem 2rem; align-items: center; }
dl, dd { margin: 0; }
dt { color: inherit; font: inherit; }

.rates {
  flex: 2 1 32rem;
  display: flex;
  flex-wrap: wrap;
  gap: 1px;
  overflow: hidden;
  border: 1px solid var(--border);
  border-radius: var(--radius);
  background: var(--border);
}
.rates > div { flex: 1 1 8.5rem; padding: 0.85rem 1.1rem; background: var(--card); }
.rates > .chosen { flex-basis: 15rem; background: #17504c; color: white; }
.rates > .short { background: #8f2f1d; }
.rates dt { font-weight: 600; }
.rates dt + dd { font: 600 2.1rem/1.25 var(--font-heading); }
.rates dd + dd { font-size: 0.8rem; line-height: 1.3; opacity: 0.8; }

.sums { flex: 1 1 16rem; display: grid; gap: 0.2rem; font-variant-numeric: tabular-nums; }
.sums > div { display: flex; justify-content: space-between; gap: 1rem; }
.sums > div:last-child { padding-top: 0.25rem; border-top: 1px solid; font-weight: 600; }
