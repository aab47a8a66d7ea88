.timeline { --now: 35%; display: flex; flex-direction: column; gap: 4px; min-height: 0; }

/* The paper slides between ticks, which are too far apart to look smooth. */
.paper { position: absolute; top: 0; left: var(--now); width: max(100%, 520px); height: 100%; transition: translate 70ms linear; }

.future { position: absolute; inset: 0 0 0 var(--now); border-left: 2px solid white; background: rgb(10 12 28 / 0.3); }
.future span { position: absolute; top: 1px; left: 6px; color: var(--muted-foreground); font-size: 0.68rem; }
.key-exit { width: 9px; height: 9px; border: 1.5px solid white; border-radius: 50%; }
.caption { display: flex; flex-wrap: wrap; justify-content: space-between; gap: 4px 16px; }
