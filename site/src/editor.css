.editor { display: grid; grid-template-columns: 190px minmax(0, 1fr); gap: 16px; align-items: start; }
nav, .group, section { display: grid; gap: 8px; min-width: 0; }
.group { gap: 1px; padding: 4px; border-radius: 10px; background: var(--panel); }

.part { position: relative; display: flex; align-items: center; gap: 6px; min-width: 0; padding: 4px 18px 4px 8px; border-radius: 7px; font-size: 0.88rem; }
.part strong { color: var(--band); }
.part:hover { background: rgb(255 255 255 / 0.06); }
.part[aria-pressed="true"] { background: color-mix(in srgb, var(--band) 22%, transparent); }
.sounding { position: absolute; right: 6px; width: 7px; height: 7px; border-radius: 50%; background: white; box-shadow: 0 0 8px 2px var(--band); }
.follow { padding-inline: 4px; color: var(--muted-foreground); font-size: 0.85rem; font-weight: 400; }

.settings { display: flex; flex-wrap: wrap; align-items: center; gap: 6px 8px; }
.settings select { width: auto; }
h2 { margin: 0 auto 0 0; color: var(--band); font-size: 1.1rem; }
.hint { margin: 0; color: var(--muted-foreground); font-size: 0.8rem; }

@media (max-width: 1100px) {
  .editor { grid-template-columns: minmax(0, 1fr); }
  nav { grid-template-columns: repeat(auto-fit, minmax(165px, 1fr)); }
  .group { align-content: start; }
}
