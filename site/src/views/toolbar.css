.example { padding-block: 0.4rem; }
