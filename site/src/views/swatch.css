.swatch { flex: none; width: 0.65rem; height: 0.65rem; border-radius: 3px; }
.group-name { display: inline-flex; align-items: center; gap: 0.45rem; min-width: 0; max-width: min(100%, 16rem); }
.group-name > span { overflow: hidden; text-overflow: ellipsis; white-space: nowrap; }

@media print {
  .group-name > span { overflow-wrap: anywhere; white-space: normal; text-align: start; }
}
