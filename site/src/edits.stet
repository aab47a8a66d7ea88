// The changes that someone can make to a score.
import unicode
import ./phrase { Beat, Note, Phrase, Pitch }
import ./place { Place }
import ./score { Band, Link, Score }

// A loop or a link, as the editor names it.
pub type Part = band_loop(Band) | link(id: Int)

pub fn part_at(place: Place) -> Part {
  match place {
    :in_loop(band, _) => :band_loop(band)
    :in_link(link, _) => :link(link.id)
  }
}

pub fn find_link(score: Score, id: Int) -> edit Link? {
  score.links[try score.links.find_where(link => link.id == id)]
}

pub fn find_phrase(score: Score, part: Part) -> edit Phrase? {
  match part {
    :band_loop(band) => score.loop_of(band).phrase
    :link(id) => score.links[try score.links.find_where(link => link.id == id)].phrase
  }
}

pub fn toggle_exit(edit score: Score, band: Band, beat: Beat) {
  edit exits = score.loop_of(band).exits
  if exits.has(beat) { exits.retain(exit => exit != beat) } else { exits.push(beat) }
}

pub fn has_room_for_link(written: Score) -> Bool { written.links.size < score.max_links }

// A new link leads to a band that this one has no link to, if there is such a band.
pub fn new_link(score: Score, from: Band) -> Link {
  others = Band.all.filter(band => band != from)
  to = others.min_by(band => score.links.count(link => link.from == from and link.to == band))
    else panic("there are other bands")

  // There are more numbers to try than links, so one of them is free.
  id = List
      .filled_by(score.links.size + 1, i => i + 1)
      .first_where(free => find_link(score, free) is none)
    else panic("one number is free")
  Link {
    id,
    name: "Link {id}",
    from,
    to,
    phrase: scale_run(score.loop_of(to).phrase, Int(to) > Int(from)),
  }
}

// A run up or down the scale gives a new link something to play, in the voice that it leads to.
fn scale_run(destination: Phrase, is_rising: Bool) -> Phrase {
  run: List<Pitch> = [:g4, :b4, :d5, :g5]
  var notes = List<Note>()
  for step, pitch in if is_rising { run } else { run.reversed() } {
    notes.push(Note { step, sound: :melody(pitch) })
  }

  Phrase { beats: 2, voice: destination.voice, chords: [:g_major; phrase.max_bars], notes }
}

// A file that was written elsewhere may give two links the same id, or one a name that the editor
// wouldn't allow. It may also repeat a note, which would sound louder than it looks, or an exit,
// which would slow the planner.
pub fn tidied(take score: Score) -> Score {
  for band in Band.all {
    edit written = score.loop_of(band)
    written.exits = each_once(written.exits)
    written.phrase.notes = each_once(written.phrase.notes)
  }

  for i in 0..score.links.size {
    score.links[i].id = i + 1
    score.links[i].name = fitted_name(score.links[i].name) else "Link {i + 1}"
    score.links[i].phrase.notes = each_once(score.links[i].phrase.notes)
  }

  score
}

// Returns none if nothing is left of it.
fn fitted_name(written: Str) -> Text? {
  var kept = ""
  for character in unicode.graphemes(unicode.trim(written)) {
    if kept.utf16_size() + character.utf16_size() > score.max_name_length { break }
    kept.add(character)
  }

  if kept.is_empty() { none } else { unicode.trim(kept) }
}

fn each_once<T: Key + Copy>(items: [T]) -> List<T> { Set.of(items).into_list() }

// This keeps the chords, the voices and the exits, as something to start from.
pub fn blank(take score: Score) -> Score {
  for band in Band.all { score.loop_of(band).phrase.notes = [] }
  score.links = []
  score
}

// Nobody can see a link's id, or the order in which notes and exits were written. A score's own
// file can differ from it in those, and so can the example once a note is rubbed out and put back.
pub fn is_same(one: Score, other: Score) -> Bool { as_shown(one) == as_shown(other) }

fn as_shown(take score: Score) -> Score {
  for band in Band.all {
    edit written = score.loop_of(band)
    written.exits.sort()
    written.phrase.notes.sort_by(place_on_grid)
  }

  for edit link in score.links {
    link.id = 0
    link.phrase.notes.sort_by(place_on_grid)
  }

  score
}

fn place_on_grid(note: Note) -> (Int, Int, Int) {
  match note.sound {
    :melody(pitch) => (note.step, 0, Int(pitch))
    :bass(bass) => (note.step, 1, Int(bass))
    :drum(drum) => (note.step, 2, Int(drum))
  }
}
