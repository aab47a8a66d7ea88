// Scores for tests, which have exits and links but no notes.
import ./phrase { Beat, Length, Phrase }
import ./score { Band, Link, Loop, Score }

pub fn silence(beats: Length) -> Phrase { Phrase { beats, voice: :bell, chords: [:c_major; 4] } }

pub fn silent_loop(beats: Length, exits: List<Beat>) -> Loop {
  Loop { phrase: silence(beats), exits }
}

pub fn silent_link(from: Band, to: Band, beats: Length, only_exit: Beat? = none) -> Link {
  Link { id: 0, name: "{from.label} to {to.label}", from, to, only_exit, phrase: silence(beats) }
}
