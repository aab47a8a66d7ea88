# Music for a Space Elevator

A page for writing game music that follows the action. There's a loop for each altitude band, with
marked exits, and short links that lead from one loop to another. Drive the elevator, and the page
decides when to leave, which link to play, and whether a reversal came in time to cancel. It
synthesizes all its own sound.

It's written in Stet, whose pages are experimental. It has been tried only in Chromium.

    stet run --watch       # serves it at http://127.0.0.1:8080
    stet prove             # proves the claims
    stet test --scripts    # runs the tests, some of which need Chromium and node
    stet release           # writes the site to site/dist

slow/largest_export.mjs takes two minutes on an idle machine, and its top says how to run it.

## Using it

- **Drive.** Drag the car, click a band's name, or hold W or S. The timeline shows what the music
  has done and what it plans to do. Press ? for the other keys.
- **Score.** Draw notes on the grid, and click a ring to mark an exit. A link can leave from any
  exit of its loop, or from just one. You can edit while the music plays.
- **Waits.** This gives the longest possible wait for each change of band, and can play it for you.
- **Trips.** Record a drive, edit the score, and replay it. The chart shows the music now over the
  music as it was recorded. A trip can be downloaded as a WAV file.
- **Export.** This lists the clips that a game needs, and what follows each one for each band.
  "Download for a game" gives a ZIP of the clips, cues.json, the score and how-to-play.txt.

The score and the trips are saved in the browser. A score can also be downloaded and opened as JSON.
The browser asks before you leave with a recording under way, a name half typed, or work that it had
no room to store.

## Rules and limits

- Record, Replay and "Hear it" begin a new performance at beat 1, at the top of the elevator's loop.
  Nothing else may jump, and they never cut a link short.
- A row of the report starts from the music's band, not the elevator's. It counts a link that has
  just set off for that band, so a wait that begins during Slingshot is in a row from Orbit.
- Opening a file, "Start a blank score" and "Restore the example" ask before they replace the score,
  and offer to download it first. They don't ask if it's the example, or the same as the new one.
  The links' ids and the order in which notes and exits were written make no difference to that.
- The music plays on while that question is open. If the score changes meanwhile, even if it changes
  back, the answer replaces nothing and the page says why. "Download it first" still downloads.
- Undo takes off the last 200 edits one at a time. Beyond those, each press goes straight back to a
  score that was replaced, as it stood then, and Redo retraces the same steps. Only a reload or an edit
  in another tab puts a replaced score out of reach. If you undo past one and then edit, so that Redo
  can't lead to it, it moves to the far end of Undo.
- On opening a file, a link's name is trimmed of spaces, cut to the editor's limit of 24, and trimmed
  again. The limit is counted as the editor's field counts it, where an emoji takes two or more, and
  the cut is never inside a character. A blank name becomes "Link N", by its place in the file.
  Line breaks within a name are kept, and so are the names in a score that's already saved.
- The keys in Help work while a menu in the editor has the focus and is closed, and don't choose in it.
  The arrows do. An open menu, and a name that's being typed, keep their keys.
- After a click or a tap that closes a dialog, a menu or a notice, another in the same place within
  half a second is ignored. The same place is within 10 pixels, or 40 for a finger. A click beside an
  open menu only closes it.
- At every width from 320 pixels up, starting or pausing the music, or starting or ending a
  recording, leaves both buttons and the shaft where they were.
- At every width from 320 pixels up, the grid of the loop or link that you've chosen stays where it
  is, whatever the music does, and when you play, pause, record or replay. The panel about the music
  has a set height. A long name in it is cut short, and the chart gives up room if the words need it.
- When a warning of a damaged score or damaged trips ends, its room stays empty until you change tabs.
- At every width from 320 pixels up, a link's Delete button is beside Listen.
- A crash of the browser may lose the last minute's edits.

### Exporting

- A game that follows the cue sheet plays the very beats that the page would. Every "next" names a
  clip in the ZIP, even for a band with no route.
- A game that follows how-to-play.txt never starts a clip before the last one has had its beats. If it
  has no frame until a clip's moment has passed, the music goes on late from that clip. In an engine
  that can't schedule a sound, every join is up to a frame late, never early, and that lateness adds up.
- Everything in a ZIP comes from the score as it stood when the button was pressed. Exporting changes
  neither the score, the trips nor Undo.
- A loop is cut after each exit within its length, and at its end, as in ground-5-8.wav. A link is one
  clip, as in ground-to-storm-lift-off.wav: the bands that it leaves and leads to, and then the runs of
  A to Z, a to z and 0 to 9 in its name, in lower case, joined by hyphens and cut to 24 characters, less
  any final hyphen. If nothing is left of its name, it's ground-to-storm.wav.
- No two clips share a file. If several links' clips would, the first in the score has the plain name,
  and each of the others adds where it leaves from, after two hyphens, as in
  ground-to-storm-lift-off--after-beat-8.wav or ground-to-storm-lift-off--from-any-exit.wav. So a
  change to one link renames another's clip only by giving it that plain name, or taking it away.
- A link that the page would never choose is left out, and takes no name from the others. Neither
  that nor a missing route stops a download, and nor does any name.
- A clip is a 16-bit stereo WAV at 44,100 samples a second. It lasts its beats, rounded down to a
  sample, and four seconds more. The loudest sample of all the clips is 16,000, at any volume.
- Played in turn, a loop's clips sound like one pass of it. At other joins, such as the return to a
  loop's top or the way into or out of a link, a held chord may waver.
- One export runs at a time. It goes on under any tab, while the music keeps time. After Cancel or a
  failure nothing is downloaded, the page says so, and another can start at once.
- A ZIP isn't compressed, and its files are dated by the device's clock. The largest is about 107 MB,
  and takes about a minute to make. Closing or reloading the page ends an export without asking.

## Known limits

- A link that's added while a deleted one finishes can be marked as playing.
- The letter keys go by the letter typed, so W and P do nothing on a Russian layout.
- A deleted trip can be brought back only while its notice shows.
- Moves made between pressing Record and the trip's start aren't in the trip.
- Overlapping clips may pass full scale in an extreme score.

## What's proved

Most proofs are about which beat of which loop or link comes next. How that sounds, and what the page
shows of it, are only tested, as the list below says.

These hold for every score, however you drive or edit while it plays. There's one exception: Record,
Replay and "Hear it" start the music again from beat 1, at the top of the elevator's loop, with no
exit or link.

| Rule | Claims |
|-|-|
| A loop is left only at a marked exit, by a link that's allowed there. | `may_follow` in place.stet, kept by `Ride.tick` |
| A link that has begun plays every beat and lands at the top of the loop that it leads to, even if it's edited or deleted meanwhile. | The same |
| Even Record, Replay and "Hear it" let a link play all its beats first. While the music plays, they start on the first beat after that, or on the next beat if no link is playing. | `lets_link_finish`, kept by every public method of `Performance`, and `Performance.tick`. A claim in app.stet stops the page from making a second `Performance` |
| The beat count never skips, and going into or out of a link neither gains nor loses time. | `Ride.tick`, and the methods of `Performance` |
| Each beat brings the music a beat nearer to the elevator's band, if there's a route. No way of playing the score, as it then stands, would get there sooner. | `next_place`, `nothing_arrives_sooner` |
| If two routes are as quick, the music stays in its loop, or else takes the link that's first in the score. | `next_place` |
| The music never leaves the loop of the elevator's band, so turning back before the exit cancels a change. | `next_place` |
| A band is found to have no route only when it has none, and always then. | `cut_off_from`, `route`, `nothing_arrives_sooner` |
| The record of the music, from which the timeline and the log are made, has the true beat count and the loop or link that's playing. | `Performance.tick`, `Journey.advance`, `is_smooth` |
| Every melody note and chord that you can choose is in C major. | phrase.stet |

These hold for any score that isn't being edited.

| Rule | Claims |
|-|-|
| The longest wait from one band to another is exact, in beats: it can happen, and none is longer. It's from the band whose loop is playing, or that a link is leading to, which may not be the band that the elevator has just left. | `longest_wait`, `nothing_else_is_heard` |
| The wait from each beat of a loop is exact too. | `waits_by_beat` |
| The music that's worked out for a saved trip keeps the rules above, for any drive. | `follow` |
| The beats that are chosen for a trip's WAV file are those same beats. If the trip ends during a link, they go on only until that has landed. | `places_played` |
| A trip for "Hear it" can be made for every wait in the report, and making it never hangs. | `worst_trip` |
| A game's clips are just the pieces of each loop, cut at its exits, and the links that the page sometimes chooses. | `clips_of` |
| Going from each clip to the next one for the elevator's band gives the same beats as the page, from the start of any drive. | `first_clip`, `page_plays_on`, `next_clip` |
| The cue sheet has the score's tempo, and those clips' files, beats and next clips. Every "start" and "next" names a file that it lists. | `sheet_of` |
| Two links between the same bands, whose names come to the same words, have different files. | `namesakes_differ`, `one_link_for_each_way` |

A game finds a clip by its file's name, so it follows the page only if no two clips share a file.
That's proved for the links in the last row, and only tested for all other clips.

A score is replaced only if it's the example, or if you've said yes to losing that very score. That's
proved of the step that replaces a score (`studio.replace`, by a claim in app.stet). It's only tested
that opening a file, "Start a blank score" and "Restore the example" all take that step, that it
overwrites no other score, that only the right buttons count as a yes, and that two scores are rightly
found to be the same (replacing.tests, sameness.tests).

After any edit, Undo's history still has every score that was replaced, and the latest edits in order.
Undo and Redo each move one step through that history, and lose none of it (history.stet). It's only
tested that the page tells the history of each edit and replacement, has it keep 200 edits, and clears
it for another tab's edit (undoing.tests, editor.tests, saving.tests).

The compiler checks that the code that makes a ZIP (`pack`) reads neither the score that's being edited
nor the browser's storage. That it's given the score as it stood when you pressed the button is only
tested (exporter.tests).

No proof rules out a step stopping with an error, as one would if the beat count overflowed. The rest
is only tested:

- that the page gives those rules the right score and band, ticks on time, and sends each beat to
  the speaker;
- the words, charts and figures that it shows, including the plan ahead, waits in seconds and the
  longest wait of all;
- that a replay matches its recording, and that a worst-case trip waits as long as the report says;
- the sound of each voice, the bass, the pad and the drums, which are measured in a WAV file for
  their pitch and their moment, and that a held chord is smooth there (synth.tests);
- that the live sound reaches the audio device, evenly and at the chosen volume, and that a stall
  or a drifting audio clock drops or rushes no beat (test/live_sound.mjs, timing.tests);
- the clips' names and order, and a whole drive by a game that reads cues.json (clips.tests,
  cues.tests);
- when a game starts each clip, with or without pauses, by running the guide's own pseudocode
  (how_to_play.tests);
- what's in a ZIP, the clips' length and scale, that a loop's clips add up to a trip's sound, and
  Cancel and failures (exporter.tests, zip_file.tests, test/export.mjs);
- that the music keeps time while the largest score is exported (slow/largest_export.mjs, which goes
  by the real clock, and isn't run with the others);
- that the buttons and the shaft stay put (masthead.tests, test/scrollbar.mjs), that Delete stays
  beside Listen (sheets.tests), and that a phone shows a clip's whole name (export_tab.tests);
- that the grid stays put, and that the panel's words fit in it, at some twenty widths and in the test
  machine's fonts (conductor.tests);
- that a double click or tap on whatever closes acts once (double_clicks.tests). No test can press an
  option in the browser's own menus, such as Length, so those are tried only by a press beside them;
- that the keys drive from any closed menu, and leave its choice alone (keys.tests);
- that the names in an opened file keep the editor's rules (tidying.tests);
- editing, undo and files, and that a reload or a second tab loses no work unasked (saving.tests).

The live sound is tested on the built page in Chromium, with a simulated clock and a device that
renders to memory. No test uses a real sound card, or judges the mix.

## Where the brief was silent

- A route can pass through another band, and can even go round and come back if that's sooner. When
  two routes tie, the music stays in its loop, which leaves longer to cancel.
- With no route, the loop that's playing goes on.
- Pause and Listen hold the music where it is, even in a link, and Play goes on from there.
- The car goes where it was last sent. Any move calls off a replay, even one that hasn't begun.
- A trip is kept in seconds, as a game's action would be, so a new tempo can change its route. Its
  longest wait counts only the time until the elevator moves on, or the trip ends.
- If the browser stalls, the music goes on late and drops or rushes no beat. Sound is scheduled
  about a tenth of a second after the beat is decided, or up to four tenths after a stall or on a
  sound card whose clock runs slow. The waits that the page shows leave that delay out.
- Until the browser allows sound, the music goes on unheard. Only one of those beats is played late.
- If a tab has missed another tab's edit, as a frozen one can, its next change is refused, and it
  shows the newer score.
- A note or an exit that a file repeats is taken once.
- A phrase has up to 16 beats, all in one key. A score has up to 18 links, and a trip lasts up to two
  minutes.

## The code

It's all in site/src, apart from the tests of the built page, which are in test.

| Job | Files |
|-|-|
| The score | phrase, score, edits, history, starter |
| The rules | place, planner, ride, performance, waits, elevator |
| What a journey did | journey, events, stretches, trip, samples, rehearsal, status |
| For a game | clips, cues, bundle, zip_file, how-to-play.txt |
| State | studio, player, library, selection, audition, files, unsaved, exporter |
| Sound | tones, synth, timing, speaker, mixdown, wav |
| Views | app, masthead, menu, keys, double_clicks, shaft, scenery, conductor, timeline, chart, workbench, editor, sheets, roll, report, trips, export_tab |

The page uses Stet's look, data table, tabs, menus, dialog, toasts, tooltips, shortcuts, uploads and
icons. It leaves out extra/undo, which forgets its oldest step even if that's a replaced score. It
draws its question in the dialog part's `AlertDialog`, since `confirm` has only two answers. It leaves
out data_table's grid, since the note grid is a field of toggles to paint and not rows of records. It
leaves out sortable, since the order of links only breaks a tie, and panes and zoomable, since nothing
here needs to be resized or zoomed. It writes its own ZIP, since this copy of Stet has no library for
that.
