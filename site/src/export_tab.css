.export { display: grid; grid-template-columns: minmax(0, 1fr); gap: 12px; }
p { margin: 0; }
.controls { display: flex; flex-wrap: wrap; align-items: center; gap: 8px 12px; }
.controls p { color: var(--muted-foreground); font-variant-numeric: tabular-nums; }
progress { width: 140px; }
.note { max-width: 80ch; color: var(--muted-foreground); font-size: 0.85rem; }

/* A name in a score that was saved long ago may be one long word. */
.unused { color: var(--ground); overflow-wrap: anywhere; }
.export :global(tbody :is(th, td)) { white-space: normal; overflow-wrap: anywhere; }
