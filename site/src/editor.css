.editor { display: grid; grid-template-columns: 210px minmax(0, 1fr); gap: 16px; align-items: start; }
nav, .group { display: grid; gap: 8px; min-width: 0; }
.group { gap: 1px; padding: 4px; border-radius: 10px; background: var(--panel); }

.part { position: relative; display: flex; align-items: center; justify-content: start; gap: 6px; min-width: 0; padding: 4px 18px 4px 8px; border-radius: 7px; font-size: 0.88rem; }
.part strong { color: var(--band); }
.part:hover { background: rgb(255 255 255 / 0.06); }
.part[aria-pressed="true"] { background: color-mix(in srgb, var(--band) 22%, transparent); }
.part small { margin-left: auto; color: var(--band); font-size: 0.75rem; white-space: nowrap; }
.name { overflow: hidden; text-overflow: ellipsis; white-space: nowrap; }
.unused { color: var(--muted-foreground); text-decoration: line-through; }
.add { color: var(--muted-foreground); font-size: 0.8rem; }
.sounding { position: absolute; right: 6px; width: 7px; height: 7px; border-radius: 50%; background: white; box-shadow: 0 0 8px 2px var(--band); }
.follow { padding-inline: 4px; color: var(--muted-foreground); font-size: 0.85rem; font-weight: 400; }

@media (max-width: 1100px) {
  .editor { grid-template-columns: minmax(0, 1fr); }
  nav { grid-template-columns: repeat(auto-fit, minmax(165px, 1fr)); }
  .group { align-content: start; }
}
