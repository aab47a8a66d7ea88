@import "stet/look";

@palette { color: #7c8cff; gray: cool; buttons: ink }

:root {
  --font-size: 14px;
  --font-heading: "Avenir Next", Futura, "Century Gothic", var(--font-sans);
  --ink: #0a0c1c;
  --panel: #12162c;
  --well: #0c0f22;
  --line: #272d4d;
  --ground: #ffb95e;
  --storm: #c09cff;
  --orbit: #6fdcf5;
  --alarm: #ff8585;
}

/* The page is always at night, and the look's gray surfaces are turned to navy to match. */
:root:has(.dark), .dark {
  --background: var(--ink);
  --card: var(--panel);
  --popover: #1a1f3b;
  --muted: #1a1f3b;
  --secondary: #222849;
  --accent: #2b325a;
  --border: var(--line);
}

/* The page's height changes with the tab, and with the loop or link on show. A scrollbar that came
   or went would move the buttons at the right. */
html { scrollbar-gutter: stable; }
body { background: var(--ink); }
select, input:not([type]) { background-color: var(--panel); }

/* Whatever belongs to a band takes its color from --band. */
.band-ground { --band: var(--ground); }
.band-storm { --band: var(--storm); }
.band-orbit { --band: var(--orbit); }

.studio {
  display: grid;
  grid-template: auto auto 1fr / clamp(200px, 21vw, 320px) minmax(0, 1fr);
  gap: 12px 20px;
  max-width: 1800px;
  min-height: 100dvh;
  margin: 0 auto;
  padding: 0 20px 0 0;
  background: var(--ink);
}

.shaft-area { position: sticky; top: 0; display: grid; grid-area: 1 / 1 / 4; height: 100dvh; }

.work { min-width: 0; padding-bottom: 16px; }
.work [role="tabpanel"] { padding-top: 12px; }

@media (max-width: 760px) {
  .studio { grid-template: auto auto 1fr / 132px minmax(0, 1fr); gap: 10px; padding: 0 10px; }
  .shaft-area { position: static; grid-area: 2 / 1; height: auto; }
  .work { grid-column: 1 / 3; }
}

/* All four tabs stay in sight, even with their badges. */
@media (max-width: 480px) {
  .work [role="tablist"] { flex-wrap: wrap; justify-content: space-between; gap: 0; }
  .work [role="tab"] { gap: 4px; padding-inline: 3px; }
}
