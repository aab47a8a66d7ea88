import ./edits { toggle_exit }
import ./starter { starter_score }

test "a score is the same with other ids, and with its notes and exits in another order" (
  written: Score,
) {
  var other = copy written
  for band in Band.all {
    other.loop_of(band).exits.reverse()
    other.loop_of(band).phrase.notes.reverse()
  }

  for i in 0..other.links.size {
    other.links[i].id = 100 + i
    other.links[i].phrase.notes.reverse()
  }

  expect is_same(written, other)
}

test "each kind of edit makes a score differ, even one that's past the end of a phrase" {
  var edited = copy starter_score
  match each(0..10) {
    0 => edited.tempo = 113
    1 => toggle_exit(edit edited, :orbit, 15)
    2 => edited.storm.phrase.set_note(Note { step: 31, sound: :drum(:hat) }, true)
    3 => edited.ground.phrase.notes[0].step = 1
    4 => edited.ground.phrase.chords[3] = :d_minor
    5 => edited.links[5].name = "Splashdown"
    6 => edited.links[0].only_exit = 3
    7 => edited.links[0].phrase.notes.truncate(1)
    8 => edited.links.swap(0, 1)
    else => edited.links.truncate(5)
  }

  expect not is_same(edited, starter_score)
}
