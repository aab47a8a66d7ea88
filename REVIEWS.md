# Reviews

## 2027-01-09, at 61ef429

I found two small bugs in the editor, and none in the routes, the waits or the cue sheet. Everything
below was seen on the built page in Chromium. There was no sound card, real phone or other browser.

### Bugs, worst first

**1. A double click on a dialog's button writes a note in the score, and nothing says so.**

- Input: on a first visit at 1280 × 900, click B5 on beat 1. Choose More, then "Restore the example",
  and double-click Cancel.
- Right answer: the score is as it was, since Cancel is the answer that leaves it alone.
- What it did: it added F5 on beat 6, the cell that was under the button. The note was still there
  after a reload. It did the same with 60, 120 and 250 ms between the clicks.
- "Replace it" and "Download it first" give the example with a stray note in it. The page then says
  "Undo brings back the last score", but after "Replace it" one Undo took off only the stray note.
  Close, in Help, adds a note too. All four also do it at 1366 × 768 and 1920 × 1080.

**2. A new link is shown as playing while a deleted one finishes.**

- Input: on a first visit, click the middle of the cable, and pause once Lift-off is playing. Delete
  Lift-off, add a link from Orbit, and press Play.
- Right answer: no link in the list is marked as playing, since the one that's heard is gone.
- What it did: the headline said "Lift-off is playing", but the new "Link 1 → Ground" had the dot that
  marks what's playing, and the playhead was on its grid. The route wasn't affected.

### For the owner to decide

These could hurt someone, though most are in README.md and may be what you want.

- **A crash loses recent edits.** A note was gone after Chromium was killed a second later.
- **The driving keys go to a menu that has the focus.** After choosing a length, a voice or a chord,
  W and 3 don't move the car. In the Length menu, 3 ("Go to Orbit") cut the loop to 3 beats, and saved
  that. Undo brings it back. README.md doesn't mention this.
- **A link's file name can pass to another link.** A name with no A to Z or digit leaves nothing, so
  this is the usual case for someone who writes in Russian or Japanese. Name Lift-off "Взлёт" and
  Thunderclap "Гром", and they're ground-to-storm.wav and ground-to-storm--after-beat-8.wav. Delete the
  first, and ground-to-storm.wav is now the second's music, with 2 beats in place of 4. The cue sheet
  is right, but a game that has set up that file by hand gets another sound.
- **A crossing can wait longer than the row that seems to be about it.** "Ground to Storm" says 12
  beats. Go to Orbit, and drop back to Storm as Slingshot sets off from Ground, and it's 20. That wait
  is under "Orbit to Storm". The longest wait of all is right.
- **A trip's longest wait starts again at each crossing.** With the car crossing between Storm and
  Orbit every second, and Ground playing for all 15 seconds, it says "1.0 s or more".
- **A deleted trip can be brought back only while its toast shows,** for about ten seconds. Nothing
  asks first, and Undo doesn't cover trips.
- **A reload ends an export without asking.** Nothing is lost but the time.
- **Overlapping clips can just pass full scale,** though how-to-play.txt says that there's room. It
  took a contrived score: at 166 bpm, a lone B5 bell and an exit on every beat added up to 33,452,
  with 12 samples over. The example's loops reach about 15,000.

### Tried, with no fault

- 250 random scores, with ties, dead ends, one-beat loops and links that share a name, against a
  search that I wrote apart from the planner: each wait in the report, each row of the Export tab, and
  the wait and links played for two trips.
- 24 random drives on a simulated clock, 1,184 beats in all, against the same search: the beat count,
  the section and the recorded trip, at each tick.
- 35 ZIPs, unpacked with unzip: the cue sheet, the clips' lengths and their scale. Cancel, eight times
  in a row. Changing the tempo and deleting a trip while its WAV was being made.
- Files that are cut short, doubled, empty or deeply nested, or have a byte order mark or odd names.
  The same file twice. Downloading a score, replacing it and opening it again.
- Full and blocked storage, a second tab, the Back button, half-typed names, and keys and drags that
  end somewhere else. Two tabs that saved a trip within milliseconds kept only one, which is a known
  limit of the browser's storage, and took a script to do.
- The widest names at 13 widths from 320 to 1920 pixels, with a mouse and with touch.
- With 100 two-minute trips, the Trips tab opens in 0.6 s. A two-minute WAV takes 18 s for the
  example, and 88 s with every note on at 180 bpm.
