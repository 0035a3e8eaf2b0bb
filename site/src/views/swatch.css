.swatch { flex: none; width: 0.65rem; height: 0.65rem; border-radius: 3px; }
.group-name { display: inline-flex; align-items: center; gap: 0.45rem; min-width: 0; max-width: min(100%, 16rem); }
.group-name > span { padding-block: 0.15rem; line-height: 1.25; overflow-wrap: anywhere; white-space: normal; text-align: start; }
