.report { display: grid; gap: 12px; }
.verdict { margin: 0; font-size: 1.05rem; }
.note { max-width: 80ch; margin: 0; color: var(--muted-foreground); font-size: 0.85rem; }
.stuck { color: var(--alarm); }
.change, .longest { white-space: nowrap; }
.change b { color: var(--band); font-weight: 600; }
.longest.stuck { display: inline-flex; align-items: center; gap: 6px; }
small { color: var(--muted-foreground); font-size: 0.85rem; white-space: nowrap; }

.bars { display: flex; align-items: end; gap: 10px; }
.heights { display: flex; flex: 0 1 160px; align-items: end; gap: 2px; height: 34px; }
.heights i { flex: 0 1 8px; min-height: 1px; border-radius: 2px 2px 0 0; background: var(--band); }
