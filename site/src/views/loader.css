@media screen {
  .loader { display: flex; flex-wrap: wrap; align-items: center; gap: 0.75rem 1rem; overflow-wrap: anywhere; }
}

p, ul { margin: 0; }
.muted { flex: 1 1 20rem; }
.muted b { color: var(--foreground); font-weight: 500; }
.loaded, .alert { flex-basis: 100%; min-width: 0; }
ul { margin-top: 0.4rem; }
