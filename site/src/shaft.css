/* The car stops short of each end by --margin, so the outer bands are taller by that much. */
.shaft {
  --margin: 44px;
  position: relative;
  display: grid;
  grid-template-rows: 1fr calc((100% - 2 * var(--margin)) / 3) 1fr;
  overflow: hidden;
  background: linear-gradient(#04061a, #0c1d45 26%, #24255c 37%, #4d3d7e 56%, #8c5c8e 68%, #e08a72 84%, #ffc98a 94%);
  user-select: none;
}

.sky { position: relative; }
.sky + .sky { border-top: 1px dashed rgb(255 255 255 / 0.35); }
.signs { position: absolute; z-index: 2; top: 12px; left: 12px; display: grid; justify-items: start; gap: 6px; }
.band-orbit .signs { top: 52px; }

.signs button, .no-route {
  padding: 4px 12px;
  border-radius: 99px;
  font-size: 0.8rem;
  font-weight: 600;
}

.signs button { border: 1px solid var(--band); background: rgb(8 10 28 / 0.72); color: var(--band); }
.signs button:hover { background: rgb(40 44 80); }
.signs button[aria-pressed="true"] { background: var(--band); color: var(--ink); }
.no-route { display: flex; align-items: center; gap: 4px; padding-inline: 8px; background: var(--alarm); color: var(--ink); }

.cable { position: absolute; inset: var(--margin) 0; cursor: grab; outline: none; touch-action: none; }
.cable:active { cursor: grabbing; }

.cable::before {
  content: "";
  position: absolute;
  inset: -20px calc(50% - 1.5px);
  background: #e8eefc;
  box-shadow: 0 0 8px #bcd4ff;
  opacity: 0.75;
}

.car { position: absolute; left: 50%; width: 44px; height: 64px; translate: -50% 50%; border-radius: 18px; transition: bottom 80ms linear; }
.car svg { filter: drop-shadow(0 0 10px var(--band)); }
.window { fill: var(--band); transition: fill 0.4s; }
.cable:focus-visible .car { outline: 2px solid white; outline-offset: 3px; }

.height {
  position: absolute;
  top: 50%;
  left: calc(100% + 10px);
  padding: 2px 8px;
  border-radius: 6px;
  background: rgb(8 10 28 / 0.72);
  font-size: 0.8rem;
  font-variant-numeric: tabular-nums;
  white-space: nowrap;
  translate: 0 -50%;
}

@media (prefers-reduced-motion: no-preference) {
  .beckoning::before {
    content: "";
    position: absolute;
    inset: 0 -10px;
    border: 2px solid white;
    border-radius: 50%;
    animation: beckon 1.8s ease-out infinite;
  }
}

@keyframes beckon { to { opacity: 0; transform: scale(1.8); } }

@media (max-width: 760px) {
  .shaft { --margin: 26px; border-radius: 14px; }
  .signs, .band-orbit .signs { top: 4px; left: 4px; gap: 2px; }
  .signs button, .no-route { min-height: 0; padding: 3px 6px; font-size: 0.68rem; }
  .car { width: 30px; height: 44px; }
  .height { display: none; }
}
