aside {
  display: grid;
  grid-template-columns: repeat(auto-fit, minmax(9.5rem, 1fr));
  align-content: start;
  align-items: start;
  gap: 1rem;
  padding: 1.25rem;
  border-bottom: 1px solid var(--border);
  background: var(--card);
}
h2 { grid-column: 1 / -1; font-size: 1.2rem; }
.pair { grid-column: 1 / -1; display: grid; grid-template-columns: 3fr 2fr; gap: 0.6rem; }

@media screen and (min-width: 70rem) {
  aside {
    position: sticky;
    top: 0;
    grid-template-columns: minmax(0, 1fr);
    height: 100dvh;
    overflow-y: auto;
    border-right: 1px solid var(--border);
    border-bottom: 0;
  }
}
