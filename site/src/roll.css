.scroller { overflow-x: auto; border-radius: 10px; background: var(--well); }

.roll {
  --label-width: 56px;
  --row-height: clamp(17px, (100dvh - 500px) / 18, 28px);
  position: relative;
  min-width: calc(var(--label-width) + var(--beats) * 36px);
  max-width: calc(var(--label-width) + var(--beats) * 110px);
  padding: 4px 12px 8px 0;
  user-select: none;
}

.lane { display: grid; grid-template-columns: var(--label-width) repeat(calc(var(--beats) * 2), minmax(0, 1fr)); }
.group-start { margin-top: 6px; }

.label {
  position: sticky;
  z-index: 2;
  left: 0;
  display: grid;
  place-items: center end;
  padding-right: 8px;
  background: var(--well);
  color: var(--muted-foreground);
  font-size: 0.72rem;
  line-height: 1;
}

.beat { position: relative; grid-column: span 2; display: block; padding: 0 0 0 4px; color: var(--muted-foreground); font-size: 0.75rem; line-height: 26px; text-align: left; }
.exit { padding: 0 19px 0 0; text-align: right; }

.exit::after {
  content: "";
  position: absolute;
  z-index: 1;
  top: 6px;
  right: 0;
  box-sizing: border-box;
  width: 14px;
  height: 14px;
  border: 1.5px dashed #59628f;
  border-radius: 50%;
  background: var(--well);
}

.exit:hover::after { border-color: white; }
.exit[aria-pressed="true"] { background: none; color: white; }
.exit[aria-pressed="true"]::after { border: 3px solid white; box-shadow: 0 0 8px var(--band); }

select { grid-column: span var(--span); width: auto; min-width: 0; height: 24px; min-height: 0; margin: 0 4px 5px 1px; padding-block: 0; padding-left: 5px; border-color: var(--line); color: var(--band); font-size: 0.8rem; }

.cell {
  height: var(--row-height);
  min-height: 0;
  padding: 0;
  border: 1px solid var(--well);
  border-radius: 4px;
  background: #171c36;
  transition: none;
}

.bar-start { border-left-width: 3px; }
.in-chord { background: color-mix(in srgb, var(--band) 7%, #1d2345); }
.cell:hover { background: color-mix(in srgb, var(--band) 40%, var(--well)); }
.cell[aria-pressed="true"] { background: var(--band); }
.backing .cell[aria-pressed="true"] { background: color-mix(in srgb, var(--band) 55%, #596088); }
.cell:focus-visible { outline: 2px solid white; outline-offset: -1px; }

.overlay { position: absolute; inset: 30px 12px 8px var(--label-width); grid-template-columns: repeat(var(--beats), 1fr); pointer-events: none; }
.playhead { border-radius: 4px; background: rgb(255 255 255 / 0.16); }
.exit-line { border-right: 2px solid rgb(255 255 255 / 0.75); }

@media (pointer: coarse) {
  .roll { --row-height: 26px; min-width: calc(var(--label-width) + var(--beats) * 56px); }
}
