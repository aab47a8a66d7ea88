section { display: grid; gap: 8px; min-width: 0; }
.settings { display: flex; flex-wrap: wrap; align-items: center; gap: 6px; }
.settings select { width: auto; }
.buttons { display: flex; align-items: center; gap: 6px; }

/* The name gives up a little room before the row wraps. */
.settings :global(input) { flex-grow: 1; width: 115px; max-width: 150px; margin-right: auto; color: var(--band); font-weight: 600; }

h2 { margin: 0 auto 0 0; color: var(--band); font-size: 1.1rem; }
.hint { margin: 0; color: var(--muted-foreground); font-size: 0.8rem; }
.trouble { color: var(--alarm); }
.listen { width: 6.6em; padding-inline: 0; white-space: nowrap; }
