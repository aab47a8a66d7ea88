// Whether two scores are the same to the person who's writing them.
import ./phrase { Note }
import ./score { Band, Score }

// Nobody can see a link's id, or the order in which notes and exits were written. A score's own
// file can differ from it in those, and so can the example once a note is rubbed out and put back.
pub fn is_same(one: Score, other: Score) -> Bool { as_shown(one) == as_shown(other) }

fn as_shown(take score: Score) -> Score {
  score.change_every_phrase(phrase => phrase.notes.sort_by(place_on_grid))
  for band in Band.all { score.loop_of(band).exits.sort() }
  for edit link in score.links { link.id = 0 }
  score
}

fn place_on_grid(note: Note) -> (Int, Int, Int) {
  match note.sound {
    :melody(pitch) => (note.step, 0, Int(pitch))
    :bass(bass) => (note.step, 1, Int(bass))
    :drum(drum) => (note.step, 2, Int(drum))
  }
}
