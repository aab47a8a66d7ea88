// A score has a loop for each altitude band, and the links that lead from one loop to another.
import json { Json }
import ./phrase { Beat, Phrase }

// The planner looks at every link on every beat, so a file can't bring in thousands of them.
pub const max_links = 18
pub const min_tempo = 60
pub const max_tempo = 180

// This is in UTF-16 code units, as the editor's field counts, so an emoji takes two or more.
pub const max_name_length = 24

pub type Tempo = Int where min_tempo <= it <= max_tempo

pub table Band | label: Str {
  ground       | "Ground"
  storm        | "Storm"
  orbit        | "Orbit"
}

// An exit is at the end of its beat. Like notes, those past the end of the phrase are kept.
pub data Loop { phrase: Phrase, exits: List<Beat> }

// A link can leave from any exit of its loop unless it names one. It lands on the other loop's
// first beat.
pub data Link { id: Int, name: Text, from: Band, to: Band, only_exit: Beat? = none, phrase: Phrase }
  where from != to

pub data Score {
  tempo: Tempo,
  ground: Loop,
  storm: Loop,
  orbit: Loop,
  links: List<Link> where it.size <= max_links,
}

pub Score is Json

pub fn Score.loop_of(self, band: Band) -> edit Loop {
  match band {
    :ground => @ground
    :storm => @storm
    :orbit => @orbit
  }
}

// That's each loop's phrase, and each link's.
pub fn Score.change_every_phrase(edit self, make_change: fn(edit Phrase)) {
  for band in Band.all { make_change(edit @loop_of(band).phrase) }
  for edit link in @links { make_change(edit link.phrase) }
}

pub fn Loop.has_exit(self, beat: Int) -> Bool {
  beat < @phrase.beats and @exits.any(exit => exit == beat)
}

// Whether this link may begin when that beat of its loop ends.
pub fn Score.can_leave(self, link: Link, beat: Int) -> Bool {
  @loop_of(link.from).has_exit(beat) and (link.only_exit is none or link.only_exit == beat)
}
