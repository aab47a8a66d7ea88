# Music for a Space Elevator

This is a web page for hobby game makers who need music that follows unpredictable action. You write
the music, try it out by driving an elevator up and down a cable, and download it as clips that your
game can play. The page synthesizes all its own sound.

- A **band** is one of the three stretches of the cable: Ground, Storm and Orbit. In your game they
  might stand for calm, danger and victory.
- A **loop** is the music of one band. It repeats until the music leaves for another band.
- An **exit** is a mark after one of a loop's beats, where you allow the music to leave.
- A **link** is a short phrase that plays once, and leads from an exit to the top of another loop.

The loops, the links and the tempo make up the **score**. When the elevator enters a band, the music
needs some beats to get there by way of exits and links, and that time is a **wait**.

## Running it

The page is written in Stet, whose pages are experimental, and it has been tried only in Chromium.
You need Stet and node, and the tests need Chromium too. Run these commands in this folder.

    stet run --watch       # serves the page at http://127.0.0.1:8080
    stet prove             # proves the claims
    stet test --scripts    # runs the tests, which takes several minutes
    stet release           # writes the site to site/dist

## From a first visit to a ZIP

A first visit opens an example score. These steps shorten its longest wait, and export it.

1. Click **Storm**, beside the cable. The car climbs and the music starts. The panel at the top says
   which exit and link the music will take, and in a few seconds it says "Storm is playing".
2. Choose the **Waits** tab. It says "The longest possible wait is 28 beats, or 15.0 s, from Orbit to
   Ground." Part of the reason is that Orbit's loop has no exit until after beat 8.
3. Choose the **Score** tab, and then **Orbit loop**. In the row of exits above the grid, click the
   ring for beat 4.
4. Choose **Waits** again. The longest possible wait is now "24 beats, or 12.9 s".
5. Choose the **Export** tab. It lists 14 clips, since the new exit has cut orbit-1-8 into orbit-1-4
   and orbit-5-8.
6. Press **Download for a game**. You get space-elevator-music.zip, which has the 14 clips as WAV
   files, the cue sheet cues.json, the score, and how-to-play.txt, which tells you what your game has
   to do.

## How it behaves

### Routes

1. A loop is left only at a marked exit, by a link that's allowed there.
2. A link that has begun plays every beat and lands at the top of the loop that it leads to, even if
   it's edited or deleted meanwhile.
3. The beat count never skips, and going into or out of a link neither gains nor loses time.
4. The music takes the earliest route to the elevator's band, in the score as it then stands. That
   may pass through another band, or even go round and come back.
5. If two routes are as quick, the music stays in its loop, which leaves longer to cancel, or else
   takes the link that's first in the score.
6. The music never leaves the loop of the elevator's band, so turning back before the exit cancels a
   change.
7. A band is found to have no route just when it has none, and the loop that's playing then goes on.

The one exception is a **fresh start**. Record, Replay and "Hear it" each start the music again from
beat 1, at the top of the elevator's loop, with no exit or link. Even so, they let a link play all its
beats first. While the music plays, they start on the first beat after that link, or on the next beat
if no link is playing.

### Driving and listening

Drag the car, click a band's name, or hold W or S. The timeline shows what the music has done and what
it plans to do. Press ? for Help, which lists the other keys.

- The car goes where it was last sent.
- Pause and Listen hold the music where it is, even in a link, and Play goes on from there.
- If the browser stalls, the music goes on late, and drops or rushes no beat.
- Sound is scheduled about a tenth of a second after its beat is decided. That can be up to four tenths
  after a stall, or on a sound card whose clock runs slow.
- Until the browser allows sound, the music goes on unheard. Only one of those beats is played late.

### Writing a score

On the Score tab, choose a loop or a link, and draw its notes on the grid. You can edit while the music
plays.

- A loop or a link has up to 16 beats, and a score has up to 18 links.
- Every melody note and chord that you can choose is in C major.
- A link can leave from any exit of its loop, or from just one.
- A link is **unused** if it has no exit to leave from, or if another way is always as soon. Its name is
  struck through, and the page says why.
- Undo takes off the last 200 edits one at a time. Beyond those, each press goes straight back to a
  score that was replaced, as it stood then, and Redo retraces the same steps.
- Only a reload or an edit in another tab puts a replaced score out of Undo's reach. If you undo past
  one and then edit, so that Redo can't lead to it, it moves to the far end of Undo.

### Saving, opening and replacing

The score and the trips are saved in the browser. A score can also be downloaded and opened as JSON.

- The browser asks before you leave with a recording under way, a name half typed, or work that it had
  no room to store.
- If a tab has missed another tab's edit, as a frozen one can, its next change is refused, and it shows
  the newer score.
- Opening a file, "Start a blank score" and "Restore the example" ask before they replace the score,
  and offer to download it first. They don't ask if it's the example, or the same as the new one. The
  links' ids and the order in which notes and exits were written make no difference to that.
- The music plays on while that question is open. If the score changes meanwhile, even if it changes
  back, the answer replaces nothing and the page says why. "Download it first" still downloads.
- A note or an exit that a file repeats is taken once.
- On opening a file, a link's name is trimmed of spaces, cut to the editor's limit of 24, and trimmed
  again. The limit is counted as the editor's field counts it, where an emoji takes two or more, and
  the cut is never inside a character. A blank name becomes "Link N", by its place in the file. Line
  breaks within a name are kept, and so are the names in a score that's already saved.

### Waits

The Waits tab gives the longest possible wait for each change of band, and "Hear it" plays that wait.

- A row starts from the music's band, not the elevator's. It counts a link that has just set off for
  that band, so a wait that begins during the example's Slingshot is in a row from Orbit.
- The waits leave out the short delay with which sound is scheduled.

### Trips

A trip is a recording of a drive, which you can replay after you edit the score. On the Trips tab, its
chart shows the music now over the music as it was recorded, and you can download it as a WAV file.

- A trip lasts up to two minutes, and its name can have up to 40 letters.
- A trip is kept in seconds, as a game's action would be, so a new tempo can change its route.
- A trip's longest wait counts only the time until the elevator moves on, or the trip ends.
- Any move of the car calls off a replay, even one that hasn't begun.

### Exporting

The Export tab lists the clips that a game needs, and which clip follows each one for each band.

- A game that follows the cue sheet plays the very beats that the page would. Every "next" names a
  clip in the ZIP, even for a band with no route.
- A game that follows how-to-play.txt never starts a clip before the last one has had its beats. If it
  has no frame until a clip's moment has passed, the music goes on late from that clip. In an engine
  that can't schedule a sound, every join is up to a frame late, and that lateness adds up.
- A loop is cut after each exit within its length, and at its end, as in ground-5-8.wav.
- A link is one clip, as in ground-to-storm-lift-off.wav. The file's name has the bands that the link
  leaves and leads to. Then come the runs of A to Z, a to z and 0 to 9 in its name, in lower case,
  joined by hyphens and cut to 24 characters, less any final hyphen. If nothing is left of its name,
  the file is ground-to-storm.wav.
- No two clips share a file. If several links' clips would, the first in the score has the plain name,
  and each of the others adds where it leaves from, after two hyphens, as in
  ground-to-storm-lift-off--after-beat-8.wav or ground-to-storm-lift-off--from-any-exit.wav. So a
  change to one link renames another's clip only by giving it that plain name, or taking it away.
- An unused link is left out, and takes no name from the others. Neither that nor a missing route stops
  a download, and nor does any name.
- A clip is a 16-bit stereo WAV at 44,100 samples a second. It lasts its beats, rounded down to a
  sample, and four seconds more. The loudest sample of all the clips is 16,000, at any volume.
- Played in turn, a loop's clips sound like one pass of it. At other joins, such as the return to a
  loop's top or the way into or out of a link, a held chord may waver.
- Everything in a ZIP comes from the score as it stood when the button was pressed. Exporting changes
  neither the score, the trips nor Undo.
- One export runs at a time. It goes on under any tab, while the music keeps time. After Cancel or a
  failure nothing is downloaded, the page says so, and another can start at once. Closing or reloading
  the page ends an export without asking.
- A ZIP isn't compressed, and its files are dated by the device's clock. The largest is about 107 MB,
  and takes about a minute to make.

### Keys and clicks

- The keys in Help work while a menu in the editor has the focus and is closed, and don't choose in it.
  The arrows do. An open menu, and a name that's being typed, keep their keys.
- After a click or a tap that closes a dialog, a menu or a notice, another in the same place within
  half a second is ignored. The same place is within 10 pixels, or 40 for a finger.
- A click beside an open menu only closes it.

### Layout

These hold at every width from 320 pixels up.

- Starting or pausing the music, or starting or ending a recording, leaves both buttons and the shaft
  where they were.
- The grid of the loop or link that you've chosen stays where it is, whatever the music does, and when
  you play, pause, record or replay.
- The panel about the music has a set height, which is taller in a narrow window. A long name in it is
  cut short, and the chart gives up room if the words need it.
- When a warning of a damaged score or damaged trips ends, its room stays empty until you change tabs.
- A link's Delete button is beside Listen.

## Known limits

- A link that's added while a deleted one finishes can be marked as playing.
- The letter keys go by the letter typed, so W and P do nothing on a Russian layout.
- A deleted trip can be brought back only while its notice shows.
- Moves made between pressing Record and the trip's start aren't in the trip.
- Overlapping clips may pass full scale in an extreme score.
- A crash of the browser may lose the last minute's edits.

## What's proved

Most proofs are about which beat of which loop or link comes next. No proof rules out a step stopping
with an error, as one would if the beat count overflowed.

These hold for every score, however you drive or edit while it plays.

| What's proved | Claims |
|-|-|
| A loop is left, and a link is finished, as rules 1 and 2 of [Routes](#routes) say. | `may_follow`, kept by `Ride.tick` |
| The beat is kept as rule 3 says. | `Ride.tick`, and the methods of `Performance` |
| The route is chosen as rules 4 to 7 say. | `next_place`, `nothing_arrives_sooner`, `route`, `cut_off_from` |
| A fresh start that has been asked for comes on the beat that Routes gives, and cuts no link short. | `lets_link_finish`, `Performance.tick`, and a claim in app.stet that the page makes no second `Performance` |
| The record from which the timeline and the log are made has the true beat count, and the loop or link that's playing. | `Performance.tick`, `Journey.advance`, `is_smooth` |
| The melody notes and the chords are all in the one key. | phrase.stet |
| The step that replaces a score is taken only for a score that's found to be the example, or after a yes to losing that very score. | A claim in app.stet about `studio.replace` |
| After an edit is recorded, Undo's history still has every score that was replaced, and the latest edits in order. Undo and Redo each move one step through it, and lose none of it. | history.stet |
| The code that makes a ZIP reads neither the score that's being edited nor the browser's storage. | `pack`, which the compiler checks |

These hold for any score that isn't being edited.

| What's proved | Claims |
|-|-|
| The longest wait in each row of Waits is exact, in beats: it can happen, and none is longer. | `longest_wait`, `nothing_else_is_heard` |
| The wait from each beat of a loop is exact too. | `waits_by_beat` |
| A trip for "Hear it" can be made for each of the longest waits, and making it never hangs. | `worst_trip` |
| The music that's worked out for a saved trip keeps the rules of Routes, for any drive. | `follow` |
| The beats that are chosen for a trip's WAV file are those same beats. If the trip ends during a link, they go on only until that has landed. | `places_played` |
| A link counts as used just when the music would take it from some exit, for some band. | `is_used` |
| A game's clips are just the pieces of each loop, cut at its exits, and the links that are used. | `clips_of` |
| Going from each clip to the next one for the elevator's band gives the same beats as the page, from the start of any drive. | `first_clip`, `page_plays_on`, `next_clip` |
| The cue sheet has the score's tempo, and those clips' files, beats and next clips. Every "start" and "next" names a file that it lists. | `sheet_of` |
| Two links between the same bands, whose names come to the same words, have different files. | `namesakes_differ`, `one_link_for_each_way` |

## What's only tested

Everything else is only tested, and that includes how the page feeds the proved rules and uses their
answers.

- **Playing.** Tests check that the page gives the rules the right score and band, ticks on time, and
  sends each beat to the speaker. They check that a replay matches its recording, and that "Hear it"
  waits as long as its row says.
- **What's shown.** They read back the words, charts and figures, including the plan ahead, waits in
  seconds, the longest wait of all, and why a link is unused. They also follow this file's example
  (readme.tests).
- **Sound.** Each voice, the bass, the pad and the drums are measured in a WAV file for their pitch and
  their moment, and a held chord for its smoothness (synth.tests). The live sound is checked to reach
  the audio device evenly and at the chosen volume, with no beat dropped or rushed by a stall or a
  drifting audio clock (test/live_sound.mjs, timing.tests). That uses a simulated clock and a device
  that renders to memory, so no test uses a real sound card, or judges the mix.
- **Editing and saving.** Tests cover the editor, files and the names in them, and check that a reload
  or a second tab loses no work unasked (editor.tests, files.tests, tidying.tests, saving.tests). They
  check that the page tells Undo's history of each edit and replacement, has it keep 200 edits, and
  clears it for another tab's edit (undoing.tests).
- **Replacing.** They check that all three commands take the proved step, that it overwrites no other
  score, that only the right buttons count as a yes, and that two scores are rightly found to be the
  same (replacing.tests, sameness.tests).
- **Clips.** They check the clips' names and order, and a whole drive by a game that reads cues.json
  (clips.tests, cues.tests). A game finds a clip by its file's name, so it follows the page only if no
  two clips share a file. Beyond the last row above, that's only tested. When a game starts each clip,
  with or without pauses, is tested by running the guide's own pseudocode (how_to_play.tests).
- **The ZIP.** They check what's in it, which score it comes from, the clips' length and scale, that a
  loop's clips add up to a trip's sound, and Cancel and failures (exporter.tests, zip_file.tests,
  test/export.mjs). slow/largest_export.mjs checks that the music keeps time during the largest export.
  It needs two minutes on an idle machine, so it isn't run with the others, and its top says how to
  run it.
- **Keys and clicks.** They try the keys on every closed menu, and a double click or tap on whatever
  closes (keys.tests, double_clicks.tests). No test can press an option in the browser's own menus,
  such as Length, so on the page those are tried only by a press beside them.
- **Layout.** They measure the buttons and the shaft (masthead.tests, test/scrollbar.mjs), Delete and
  Listen (sheets.tests), and a clip's whole name on a phone (export_tab.tests). The grid and the
  panel's words are measured at some twenty widths, in the test machine's fonts (conductor.tests).

## The code

It's all in site/src, apart from the tests of the built page, which are in test and slow.

| Job | Files |
|-|-|
| The score | phrase, score, edits, tidying, sameness, history, starter |
| The rules | place, planner, usage, ride, performance, waits, elevator |
| What a journey did | journey, events, stretches, trip, samples, rehearsal, status |
| For a game | clips, cues, bundle, zip_file, how-to-play.txt |
| State | studio, player, library, selection, audition, files, unsaved, exporter, trip_sound |
| Sound | tones, synth, timing, speaker, mixdown, stereo, wav |
| Views | app, masthead, menu, keys, double_clicks, shaft, scenery, conductor, timeline, chart, workbench, editor, sheets, roll, name_field, report, trips, export_tab |
| Helpers for tests | driving.tests for the page, sketches.tests for scores, listening.tests for a WAV, unpacking.tests for a ZIP |

The page uses Stet's look, data table, tabs, menus, dialog, toasts, tooltips, shortcuts, uploads and
icons. It leaves out extra/undo, which forgets its oldest step even if that's a replaced score. It
draws its question in the dialog part's `AlertDialog`, since `confirm` has only two answers. It leaves
out data_table's grid, since the note grid is a field of toggles to paint and not rows of records. It
leaves out sortable, since the order of links only breaks a tie, and panes and zoomable, since nothing
here needs to be resized or zoomed. It writes its own ZIP, since this copy of Stet has no library for
that.
