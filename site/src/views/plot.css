.plot {
  position: relative;
  grid-column: 2;
  height: clamp(11rem, 26vh, 18rem);
  margin-block: 1rem 1.3rem;
  font-size: 0.78rem;
  cursor: ew-resize;
  touch-action: pan-y;
  user-select: none;
}
.plot > *, .plot span { position: absolute; white-space: nowrap; }

svg { width: 100%; height: 100%; }
polygon { stroke: var(--card); stroke-width: 0.75; vector-effect: non-scaling-stroke; }
.capped { fill-opacity: 0.5; }

.level { inset-inline: 0; border-top: 1px solid var(--border); color: var(--muted-foreground); }
.level span { right: calc(100% + 0.5rem); translate: 0 -50%; }
.tick { top: calc(100% + 0.15rem); translate: -50%; color: var(--muted-foreground); }

.ahead {
  inset: 0;
  border-left: 1.5px solid var(--foreground);
  background: color-mix(in srgb, var(--card) 65%, transparent);
}
.target { inset-inline: 0; border-top: 1.5px dashed var(--foreground); font-weight: 600; }
.target span { bottom: 0.2rem; }
.ceiling { inset-block: 0; border-left: 1.5px dashed var(--rise); color: var(--rise); font-weight: 600; }
.ceiling span { bottom: 0.3rem; left: 0.3rem; padding-inline: 0.4rem; border-radius: 4px; background: var(--card); }
.leftward span { right: 0.3rem; left: auto; }
.gap { right: 0; background: repeating-linear-gradient(135deg, var(--rise) 0 2px, transparent 2px 5px); }

.solution {
  width: 0.8rem;
  height: 0.8rem;
  translate: -50% 50%;
  border: 2px solid var(--card);
  border-radius: 50%;
  background: var(--foreground);
}
.solution span {
  right: 0.7rem;
  bottom: 0.55rem;
  padding-inline: 0.4rem;
  border-radius: 4px;
  background: var(--foreground);
  color: var(--card);
  font-weight: 600;
}
