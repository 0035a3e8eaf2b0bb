.scale { position: relative; display: block; height: var(--bar-height, 0.8rem); }
.bar { position: absolute; height: 100%; border-radius: 2px; background: var(--bar-color, currentColor); }
