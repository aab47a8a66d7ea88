# Music for a Space Elevator

A page for writing game music that follows the action. There's a loop for each altitude band, with
marked exits, and short links that lead from one loop to another. Drive the elevator, and the page
decides when to leave, which link to play, and whether a reversal came in time to cancel. It
synthesizes all its own sound.

It's written in Stet, whose pages are experimental. It has been tried only in Chromium.

    stet run --watch    # serves it at http://127.0.0.1:8080
    stet prove          # proves the claims
    stet test           # runs the tests, some of which need Chromium
    stet release        # writes the site to site/dist

## Using it

- **Drive.** Drag the car, click a band's name, or hold W or S. The timeline shows what the music
  has done and what it plans to do. Press ? for the other keys.
- **Score.** Draw notes on the grid, and click a ring to mark an exit. A link can leave from any
  exit of its loop, or from just one. You can edit while the music plays.
- **Waits.** This gives the longest possible wait for each change of band, and can play it for you.
- **Trips.** Record a drive, edit the score, and replay it. The chart shows the music now over the
  music as it was recorded. A trip can be downloaded as a WAV file.

The score and the trips are saved in the browser. A score can also be downloaded and opened as JSON.

## The rules, and what's proved

These are proved for every score, and for any moves and edits between one tick and the next.

| Rule | Claims |
|-|-|
| A loop is left only at a marked exit, by a link that's allowed there. | `may_follow` in place.stet, kept by `Ride.tick` |
| A link that has begun plays every beat and lands at the top of its loop, even if it's edited or deleted meanwhile. | The same |
| The beat count never skips, and a change of section neither gains nor loses time. | `Ride.tick` |
| Each beat brings the music a beat nearer to the elevator's band, if there's a route. No way of playing the score, as it then stands, would get there sooner. | `next_place`, `nothing_arrives_sooner` |
| The music never leaves the loop of the elevator's band, so turning back before the exit cancels a change. | `next_place` |
| A band is found to have no route only when it has none, and always then. | `cut_off_from`, `route`, `nothing_arrives_sooner` |

For a score that isn't being edited, the longest wait between two bands is proved to be exact, in
beats: no wait from the first band's loop, or from a link that's chosen on the way into it, is
longer, and one of them is that long (`longest_wait`).

The proofs are about the files of rules. The rest is only tested:

- that the page gives those rules the right score and band, and sends each beat to the speaker;
- the words, charts and figures that it shows, including waits in seconds;
- that a replay matches its recording, and waits for a link to finish before it starts;
- editing, undo, saving, files, and the notes in a WAV file.

No test listens to the live sound. Its timing was measured by hand in Chromium.

## Where the brief was silent

- A route can pass through another band, and can even go round and come back if that's sooner. When
  two routes tie, the music stays in its loop, which leaves longer to cancel.
- With no route, the loop that's playing goes on.
- Recording or replaying a trip begins a new performance, at beat 1 and the top of the elevator's
  loop. If a link is playing, it finishes first. Pause and Listen hold the music where it is, even in
  a link, and Play goes on from there.
- A trip is kept in seconds, as a game's action would be, so a new tempo can change its route.
- If the browser stalls, the music goes on late and drops no beat. Sound is scheduled about a tenth
  of a second after the beat is decided.
- A phrase has up to 16 beats, all in one key. A score has up to 18 links, and a trip lasts up to two
  minutes.

## The code

It's all in site/src.

| Job | Files |
|-|-|
| The score | phrase, score, edits, starter |
| The rules | place, planner, ride, waits, elevator |
| What a journey did | journey, events, stretches, trip, samples, rehearsal, status |
| State | studio, player, library, selection, audition, files |
| Sound | tones, synth, speaker, mixdown, wav |
| Views | app, masthead, menu, keys, shaft, scenery, conductor, timeline, chart, workbench, editor, sheets, roll, report, trips |

The page uses Stet's look, data table, tabs, menus, dialog, toasts, tooltips, shortcuts, uploads,
undo and icons. It leaves out data_table's grid, since the note grid is a field of toggles to paint
and not rows of records. It leaves out sortable, since the order of links only breaks a tie, and
panes and zoomable, since nothing here needs to be resized or zoomed.
