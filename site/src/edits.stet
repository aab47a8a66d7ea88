// The changes that someone can make to a score.
import ./phrase { Beat, Note, Phrase, Pitch }
import ./place { Place }
import ./score { Band, Link, Score }

// A loop or a link, as the editor names it.
pub type Part = band_loop(Band) | link(id: Int)

pub fn part_at(place: Place) -> Part {
  match place {
    :in_loop(band, _) => :band_loop(band)
    :in_link(link, _) => :link(link.id)
  }
}

pub fn find_link(score: Score, id: Int) -> edit Link? {
  score.links[try score.links.find_where(link => link.id == id)]
}

pub fn find_phrase(score: Score, part: Part) -> edit Phrase? {
  match part {
    :band_loop(band) => score.loop_of(band).phrase
    :link(id) => (try find_link(edit score, id)).phrase
  }
}

pub fn toggle_exit(edit score: Score, band: Band, beat: Beat) {
  edit exits = score.loop_of(band).exits
  if exits.has(beat) { exits.retain(exit => exit != beat) } else { exits.push(beat) }
}

pub fn has_room_for_link(written: Score) -> Bool { written.links.size < score.max_links }

// A new link leads to a band that this one has no link to, if there is such a band.
pub fn new_link(score: Score, from: Band) -> Link {
  others = Band.all.filter(band => band != from)
  to = others.min_by(band => score.links.count(link => link.from == from and link.to == band))
    else panic("there are other bands")

  // There are more numbers to try than links, so one of them is free.
  id = List
      .filled_by(score.links.size + 1, i => i + 1)
      .first_where(free => find_link(score, free) is none)
    else panic("one number is free")
  Link {
    id,
    name: "Link {id}",
    from,
    to,
    phrase: scale_run(score.loop_of(to).phrase, Int(to) > Int(from)),
  }
}

// A run up or down the scale gives a new link something to play, in the voice that it leads to.
fn scale_run(destination: Phrase, is_rising: Bool) -> Phrase {
  run: List<Pitch> = [:g4, :b4, :d5, :g5]
  var notes = List<Note>()
  for step, pitch in if is_rising { run } else { run.reversed() } {
    notes.push(Note { step, sound: :melody(pitch) })
  }

  Phrase { beats: 2, voice: destination.voice, chords: [:g_major; phrase.max_bars], notes }
}

// This keeps the chords, the voices and the exits, as something to start from.
pub fn blank(take score: Score) -> Score {
  for band in Band.all { score.loop_of(band).phrase.notes = [] }
  score.links = []
  score
}
