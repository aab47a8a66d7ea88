// Brings a score from a file into line with what the editor could have made.
import unicode
import ./score { Band, Score }

// A file that was written elsewhere may give two links the same id, or one a name that the editor
// wouldn't allow. It may also repeat a note, which would sound louder than it looks, or an exit,
// which would slow the planner.
pub fn tidied(take score: Score) -> Score {
  score.change_every_phrase(phrase => phrase.notes = each_once(phrase.notes))
  for band in Band.all {
    edit written = score.loop_of(band)
    written.exits = each_once(written.exits)
  }

  for i in 0..score.links.size {
    score.links[i].id = i + 1
    score.links[i].name = fitted_name(score.links[i].name) else "Link {i + 1}"
  }

  score
}

// Returns none if nothing is left of it.
fn fitted_name(written: Str) -> Text? {
  var kept = ""
  for character in unicode.graphemes(unicode.trim(written)) {
    if kept.utf16_size() + character.utf16_size() > score.max_name_length { break }
    kept.add(character)
  }

  if kept.is_empty() { none } else { unicode.trim(kept) }
}

fn each_once<T: Key + Copy>(items: [T]) -> List<T> { Set.of(items).into_list() }
