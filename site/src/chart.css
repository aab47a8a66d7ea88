.chart { position: relative; display: grid; height: 96px; overflow: hidden; border-radius: 8px; background: var(--well); }
.plot { position: absolute; inset: 0 0 0 58px; overflow: hidden; }

.band {
  display: flex;
  align-items: center;
  padding-left: 8px;
  background: color-mix(in srgb, var(--band) 8%, transparent);
  color: var(--band);
  font-size: 0.72rem;
}

.band + .band { border-top: 1px solid var(--panel); }

svg { position: absolute; inset: 0; width: 100%; height: 100%; overflow: visible; }
.beat { stroke: rgb(255 255 255 / 0.07); }
.elevator { fill: none; stroke: white; stroke-width: 1.5; stroke-linejoin: round; vector-effect: non-scaling-stroke; }
.music { stroke: var(--band); stroke-width: 7; stroke-linecap: round; }
.linking { stroke-width: 5; stroke-dasharray: 1 8; }
.faded .music { stroke: #6d7598; stroke-width: 15; stroke-dasharray: none; }
.faded { opacity: 0.55; }
.exit { fill: var(--ink); stroke: white; stroke-width: 1.5; }

text {
  fill: white;
  stroke: var(--well);
  stroke-width: 5;
  stroke-linejoin: round;
  paint-order: stroke;
  font-size: 0.75rem;
  font-weight: 600;
  text-anchor: middle;
  dominant-baseline: central;
}

.cancel { fill: var(--alarm); font-size: 1rem; }

.legend { display: flex; flex-wrap: wrap; gap: 0 14px; margin: 0; color: var(--muted-foreground); font-size: 0.75rem; }
.legend :global(span) { display: inline-flex; align-items: center; gap: 5px; }
.key-elevator { width: 16px; height: 2px; background: white; }
.key-music { width: 18px; height: 6px; border-radius: 3px; background: linear-gradient(90deg, var(--ground), var(--storm), var(--orbit)); }
.key-cancel { color: var(--alarm); }

@media (max-width: 760px) {
  .plot { left: 46px; }
  .band { padding-left: 4px; font-size: 0.65rem; }
}
