.trips { display: grid; gap: 12px; }
.intro { display: flex; flex-wrap: wrap; align-items: baseline; justify-content: space-between; gap: 4px 16px; }
.intro p { margin: 0; color: var(--muted-foreground); }
.key-recorded { width: 18px; height: 10px; border-radius: 5px; background: #444b69; }

article { display: grid; gap: 8px; min-width: 0; padding: 10px 16px 12px; border-radius: 14px; background: var(--panel); }
header { display: flex; flex-wrap: wrap; align-items: center; gap: 8px; }
header :global(input) { flex: 1 1 160px; width: 0; max-width: 420px; margin: 0 auto 0 -10px; border-color: transparent; box-shadow: none; font-size: 1.05rem; font-weight: 600; }
header :global(input:hover) { border-color: var(--line); }
.length, dt { color: var(--muted-foreground); }
.playhead { position: absolute; top: 0; bottom: 0; border-left: 2px solid white; transition: left 70ms linear; }

dl { display: flex; flex-wrap: wrap; gap: 2px 28px; margin: 0; }
dl div { display: flex; align-items: baseline; gap: 8px; }
dt, dd { margin: 0; font-weight: 400; }
dd small { color: var(--ground); font-size: inherit; }

@media (max-width: 760px) {
  header :global(input) { flex-basis: 100%; }
  .length { margin-right: auto; }
}
