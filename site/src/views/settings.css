aside {
  display: grid;
  grid-template-columns: repeat(auto-fit, minmax(9.5rem, 1fr));
  align-content: start;
  align-items: start;
  gap: 1rem;
  padding: 1.25rem;
  border-bottom: 1px solid var(--border);
  background: var(--card);
}
h2 { grid-column: 1 / -1; font-size: 1.2rem; }
.pair { grid-column: 1 / -1; display: grid; grid-template-columns: 3fr 2fr; gap: 0.6rem; }
.button { grid-column: 1 / -1; }

nav { display: none; gap: 0.5rem; padding-top: 1rem; border-top: 1px solid var(--border); }
nav a { padding: 0; color: var(--primary-text); text-decoration: none; }
nav a:hover { text-decoration: underline; }
.current-rate { display: grid; gap: 0; color: inherit; }
.current-rate b { font: 600 2rem/1.2 var(--font-heading); }

@media screen and (min-width: 70rem) {
  nav { display: grid; }
  aside {
    position: sticky;
    top: 0;
    grid-template-columns: minmax(0, 1fr);
    height: 100dvh;
    overflow-y: auto;
    border-right: 1px solid var(--border);
    border-bottom: 0;
  }
}

/* In a short window the fields close up, to keep the rate under them in view. */
@media screen and (min-width: 70rem) and (max-height: 56rem) {
  aside { gap: 0.5rem; padding-block: 0.75rem; }
  nav { padding-top: 0.5rem; }
}
