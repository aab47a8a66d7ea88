.masthead { display: flex; flex-wrap: wrap; align-items: center; gap: 8px 10px; padding-top: 14px; }
h1 { margin: 0 auto 0 0; font-size: 1.35rem; font-weight: 600; }
.knob { display: flex; align-items: center; gap: 8px; color: var(--muted-foreground); font-variant-numeric: tabular-nums; font-weight: 400; white-space: nowrap; }
.knob input { width: 84px; }
.tools { display: flex; }

/* These two have set widths, or a change of label would move them from under the finger. */
.transport { display: flex; gap: inherit; }
.transport button { padding-inline: 0; white-space: nowrap; }
.play { width: 6.6em; }
.record { width: 9.4em; }
.record i { width: 10px; height: 10px; border-radius: 50%; background: var(--alarm); }
.recording { border-color: var(--alarm); }
.recording i { border-radius: 2px; }

@media (max-width: 1270px) {
  h1 { flex: 1 1 50%; }
  .tools { margin-right: auto; }
}

@media (max-width: 760px) {
  .masthead { grid-column: 1 / 3; justify-content: space-between; gap: 6px; }
  h1 { flex-basis: 100%; }
  .transport, .transport button { flex-grow: 1; }
  .play { width: 5.5em; }
  .record { width: 8.5em; }
  .knob { flex: 1 1 45%; }
  .knob input { flex: 1; }
}
