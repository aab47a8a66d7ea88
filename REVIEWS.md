# Reviews

## 2027-01-09, at 61ef429

I found two small bugs in the editor, and none in the routes, the waits or the cue sheet. Everything
below was seen on the built page in Chromium. There was no sound card, real phone or other browser.

### Bugs, worst first

**1. A double click on a dialog's button writes a note in the score, and nothing says so.**

- Input: on a first visit at 1280 × 900, click B5 on beat 1. Choose More, then "Restore the example",
  and double-click Cancel.
- Right answer: the score is as it was, since Cancel is the answer that leaves it alone.
- What it did: it added F5 on beat 6, the cell that was under the button. The note was still there
  after a reload. It did the same with 60, 120 and 250 ms between the clicks.
- "Replace it" and "Download it first" give the example with a stray note in it. The page then says
  "Undo brings back the last score", but after "Replace it" one Undo took off only the stray note.
  Close, in Help, adds a note too. All four also do it at 1366 × 768 and 1920 × 1080.

**2. A new link is shown as playing while a deleted one finishes.**

- Input: on a first visit, click the middle of the cable, and pause once Lift-off is playing. Delete
  Lift-off, add a link from Orbit, and press Play.
- Right answer: no link in the list is marked as playing, since the one that's heard is gone.
- What it did: the headline said "Lift-off is playing", but the new "Link 1 → Ground" had the dot that
  marks what's playing, and the playhead was on its grid. The route wasn't affected.

### For the owner to decide

These could hurt someone, though most are in README.md and may be what you want.

- **A crash loses recent edits.** A note was gone after Chromium was killed a second later.
- **The driving keys go to a menu that has the focus.** After choosing a length, a voice or a chord,
  W and 3 don't move the car. In the Length menu, 3 ("Go to Orbit") cut the loop to 3 beats, and saved
  that. Undo brings it back. README.md doesn't mention this.
- **A link's file name can pass to another link.** A name with no A to Z or digit leaves nothing, so
  this is the usual case for someone who writes in Russian or Japanese. Name Lift-off "Взлёт" and
  Thunderclap "Гром", and they're ground-to-storm.wav and ground-to-storm--after-beat-8.wav. Delete the
  first, and ground-to-storm.wav is now the second's music, with 2 beats in place of 4. The cue sheet
  is right, but a game that has set up that file by hand gets another sound.
- **A crossing can wait longer than the row that seems to be about it.** "Ground to Storm" says 12
  beats. Go to Orbit, and drop back to Storm as Slingshot sets off from Ground, and it's 20. That wait
  is under "Orbit to Storm". The longest wait of all is right.
- **A trip's longest wait starts again at each crossing.** With the car crossing between Storm and
  Orbit every second, and Ground playing for all 15 seconds, it says "1.0 s or more".
- **A deleted trip can be brought back only while its toast shows,** for about ten seconds. Nothing
  asks first, and Undo doesn't cover trips.
- **A reload ends an export without asking.** Nothing is lost but the time.
- **Overlapping clips can just pass full scale,** though how-to-play.txt says that there's room. It
  took a contrived score: at 166 bpm, a lone B5 bell and an exit on every beat added up to 33,452,
  with 12 samples over. The example's loops reach about 15,000.

### Tried, with no fault

- 250 random scores, with ties, dead ends, one-beat loops and links that share a name, against a
  search that I wrote apart from the planner: each wait in the report, each row of the Export tab, and
  the wait and links played for two trips.
- 24 random drives on a simulated clock, 1,184 beats in all, against the same search: the beat count,
  the section and the recorded trip, at each tick.
- 35 ZIPs, unpacked with unzip: the cue sheet, the clips' lengths and their scale. Cancel, eight times
  in a row. Changing the tempo and deleting a trip while its WAV was being made.
- Files that are cut short, doubled, empty or deeply nested, or have a byte order mark or odd names.
  The same file twice. Downloading a score, replacing it and opening it again.
- Full and blocked storage, a second tab, the Back button, half-typed names, and keys and drags that
  end somewhere else. Two tabs that saved a trip within milliseconds kept only one, which is a known
  limit of the browser's storage, and took a script to do.
- The widest names at 13 widths from 320 to 1920 pixels, with a mouse and with touch.
- With 100 two-minute trips, the Trips tab opens in 0.6 s. A two-minute WAV takes 18 s for the
  example, and 88 s with every note on at 180 bpm.

## 2027-01-09, at 3b89bff

This is a second look at the same code, in places that the review above didn't go. Its bugs and gaps
still stand. I found two more small bugs, and none in the music. Both were seen on the built page in
Chromium. There was no sound card, real phone or other browser.

### Bugs, worst first

**1. The page says that Undo can bring a replaced score back, but after 200 edits it's gone for good.**

- Input: on a first visit, click B5 on beat 1. Choose More, then "Start a blank score". The question
  says "Undo can bring your score back, but not after a reload or an edit in another tab." Choose
  "Replace it", click 200 cells one at a time, and press Undo until it's disabled.
- Right answer: the first score comes back, since there was no reload and no other tab. Or else the
  question gives the limit, since someone relies on it in choosing not to download. Neither the page
  nor README.md mentions one.
- What it did: Undo stopped at the blank score, with no word. After 199 clicks, the first score did
  come back.
- It needn't take 200 notes. Holding an arrow key on the tempo slider, from 112 up to 180, down to 60
  and back to 112, lost the score in the same way.

**2. In a narrow window the grid jumps a row as the music plays, and one click can write two notes.**

- Input: on a first visit at 800 × 1000, click "Ground loop" and then "Take the tour". Just before
  beat 21, when Lift-off lands, click A5 on beat 2. Keep the mouse still, with the button down for
  100 ms across that beat.
- Right answer: one note, A5, since you can edit while the music plays. That's what it does at 1280.
- What it did: the grid dropped 16 pixels, and both A5 and B5 were written. Both were there after a
  reload. It did so in four tries of four.
- The grid jumped 11 times during the tour at 800 pixels, and at least twice at each width that I
  tried from 770 to 880. It also jumped on touch screens 320 and 820 wide, and never at 900, 960 or
  from 1200 up.

### For the owner to decide

- **A trip leaves out whatever you drive before it starts.** Press Record as Lift-off begins, and
  send the car straight to Orbit. The button already says "Save the trip", though a small line says
  that it's waiting. The trip has no move in it, the music went from Lift-off to Orbit with no other
  link, and its longest wait is "0.0 s". This is as README.md's rule has it, but it's easy to miss.
- **A game that follows how-to-play.txt plays a burst of clips after a long pause.** I ran its
  pseudocode on the example's ZIP, with no frames for 30 seconds while the clock went on, as in a
  hidden tab. It started 11 clips within a fifth of a second, and they added up to full scale. The
  guide doesn't say what to do about a pause.
- **A held chord dips each time a game's loop goes round.** README.md says that it "may waver". With
  a four-beat loop of just a C chord, at 90, 112 and 120 bpm, the level at the join fell to about
  half of its lowest within the loop.
- **W and P do nothing on a Russian keyboard layout,** where those keys type ц and з.

### Tried, with no fault

- 3,300 random steps in the editor, in 15 runs with the music going, against a model of my own: notes,
  strokes, exits, links, names, tempo, Listen, opening a file, Undo and Redo. After each step, the
  saved score, the grid, the menus and the two buttons all matched.
- A game that follows how-to-play.txt through the grand tour, against that trip's own WAV. The
  melody's pitches matched on each of 90 beats.
- Eight minutes of driving on the real clock: 894 beats, with no drift, and a heap that stayed under
  5 MB. The beat also held with the processor slowed six times, with every note on at 180 bpm, with
  18 links and no route, and with 20 two-minute trips on show.
- The live sound's peak at full volume: 0.89 of full scale for the example's Ground loop, and 0.97
  with a triad, bass and kick on every step. With every note on it clips a little, at 1.08.
- A double click, a double tap and a held Enter on a trip's Delete, and a double click on a link's.
  Each deletes just one. Seven trips deleted in a row each kept a "Bring it back" button.
- The keys after a slider, a switch or a deleted link had the focus. Ctrl+Z in a menu and in a name.
  A name composed in Japanese as the music plays, a name of one wide space, and an emoji at the limit.
- Sorting the waits, odd trip names as WAV files, swiping the grid, a phone on its side, high-contrast
  colors, and recording and exporting on a page that's served without HTTPS.
