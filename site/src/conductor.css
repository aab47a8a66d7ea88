/* The height depends on the window alone, so the editor below never jumps. If the words need more
   room than usual, they take it from the chart. */
.conductor {
  display: flex;
  flex-direction: column;
  gap: 6px;
  height: 13.125rem;
  min-width: 0;
  padding: 8px 16px 10px;
  border: 1px solid var(--line);
  border-radius: 14px;
  background: var(--panel);
}

/* There's room for a second line of detail. */
header { display: flex; flex: none; align-items: center; gap: 16px; min-height: 66px; }
hgroup { flex: 1; min-width: 0; }
h2 { margin: 0; color: var(--band); font-size: 1.3rem; overflow-wrap: anywhere; }
hgroup p { margin: 0; line-height: 1.3; color: var(--muted-foreground); overflow-wrap: anywhere; }
.mood-linking h2 { color: var(--foreground); }
.mood-stuck h2 { color: var(--alarm); }

/* A name is cut short, so that the sentence around it always fits. Several have to share the room. */
bdi { display: inline-block; max-width: max(7em, 25%); overflow: hidden; text-overflow: ellipsis; vertical-align: top; }
.quoted:only-child bdi { max-width: 17em; }
h2 .quoted:only-child bdi { max-width: calc(100% - 5.5em); }

/* A name stays on one line, and a word joiner keeps any comma or period there with it. */
.quoted { white-space: nowrap; }
.quoted::after { content: "\2060"; }

.counter {
  display: grid;
  min-width: 64px;
  margin: 0;
  padding-right: 16px;
  border-right: 1px solid var(--line);
  text-align: center;
}

.counter small { color: var(--muted-foreground); font-size: 0.7rem; letter-spacing: 0.1em; text-transform: uppercase; }
.counter strong { font-size: 1.7rem; font-variant-numeric: tabular-nums; line-height: 1.1; }

.log { display: grid; align-content: center; width: 290px; height: 54px; font-size: 0.8rem; line-height: 18px; }
.log p { margin: 0; overflow: hidden; text-overflow: ellipsis; white-space: nowrap; }
.log p:not(:last-child) { opacity: 0.65; }
.log span { display: inline-block; min-width: 58px; color: var(--muted-foreground); font-variant-numeric: tabular-nums; }
.log[hidden] { display: none; }
.program { display: flex; flex-wrap: wrap; gap: 0 10px; margin: 0; font-size: 0.75rem; font-variant-numeric: tabular-nums; }
.program, .program > span { min-width: 0; }
.program button { min-height: 0; font-size: inherit; }
.notable, .recording { color: var(--alarm); }

@media (max-width: 1100px) {
  .conductor { height: 15.75rem; }
  header { flex-wrap: wrap; row-gap: 4px; min-height: 86px; }
  .log { width: 100%; height: 18px; }
  .log p:not(:last-child) { display: none; }
}

@media (max-width: 760px) {
  .conductor { justify-content: space-between; height: 26.25rem; padding: 12px; }
  hgroup { flex: none; }
  header { flex-flow: column; align-items: stretch; gap: 6px; }
  h2 { font-size: 1.1rem; }
  :is(h2, p) .quoted:only-child bdi { max-width: calc(100% - 0.4em); }
  hgroup p { font-size: 0.85rem; }
  .log { height: 36px; }
  .log p { white-space: normal; }
  .counter { display: flex; align-items: baseline; gap: 8px; padding: 0; border: 0; }
}

@media (max-width: 380px) {
  .conductor { height: 29rem; }
}

@media (max-width: 350px) {
  .conductor { height: 33rem; }
}
