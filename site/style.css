@import "stet/look";

@palette { color: #1d6660; gray: warm }

:root {
  --radius: 8px;
  --font-heading: Charter, "Bitstream Charter", "Iowan Old Style", Cambria, Georgia, serif;
  --paper: light-dark(#faf8f3, #161514);
  --rise: light-dark(#b3441e, #f29670);
  --fall: light-dark(#1f6a9c, #7dbbe8);
}

body { background: var(--paper); }

.masthead {
  display: flex;
  flex-wrap: wrap;
  align-items: center;
  justify-content: space-between;
  gap: 0.4rem 1rem;
  min-height: 3.5rem;
  padding: 0.4rem 1.25rem;
  border-bottom: 1px solid var(--border);
  background: var(--card);
}
h1 { display: flex; align-items: center; gap: 0.6rem; font-size: 1.2rem; }
h1 svg { color: var(--primary-text); }

@media screen and (min-width: 70rem) {
  .workspace { display: grid; grid-template-columns: 16.5rem minmax(0, 1fr); }
}

main {
  display: grid;
  grid-template-columns: minmax(0, 1fr);
  align-content: start;
  gap: 2.75rem;
  width: 100%;
  max-width: 76rem;
  margin-inline: auto;
  padding: 1.75rem clamp(1rem, 2.5vw, 2.5rem) 4rem;
}
main > section { display: grid; grid-template-columns: minmax(0, 1fr); gap: 1rem; }
h1, h2, h3 { margin: 0; font-family: var(--font-heading); letter-spacing: -0.01em; }
h2 { font-size: 1.6rem; }
dialog h2 { margin-bottom: 1rem; font-size: 1.3rem; overflow-wrap: anywhere; }
hgroup { overflow-wrap: anywhere; }
hgroup p { max-width: 50rem; }

.rise { color: var(--rise); }
.fall { color: var(--fall); }

.panel {
  padding: clamp(0.75rem, 2vw, 1.25rem);
  border: 1px solid var(--border);
  border-radius: var(--radius);
  background: var(--card);
}

@media screen {
  .printed { display: none; }
}

@media print {
  html { print-color-adjust: exact; zoom: 0.7; }
  body { background: none; }
  main > section { break-inside: avoid; }
  .screen-only, main > section.screen-only { display: none; }
  .figure { white-space: nowrap; }
}
