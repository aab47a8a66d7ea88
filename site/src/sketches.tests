// Scores and trips for tests.
import ./elevator { Altitude, middle_of }
import ./phrase { Beat, Length, Phrase }
import ./score { Band, Link, Loop, Score }
import ./starter { starter_score }

pub fn silence(beats: Length) -> Phrase { Phrase { beats, voice: :bell, chords: [:c_major; 4] } }

pub fn silent_loop(beats: Length, exits: List<Beat>) -> Loop {
  Loop { phrase: silence(beats), exits }
}

pub fn silent_link(from: Band, to: Band, beats: Length, only_exit: Beat? = none) -> Link {
  Link { id: 0, name: "{from.label} to {to.label}", from, to, only_exit, phrase: silence(beats) }
}

// At this tempo, a beat is ten ticks.
pub const steady_score = Score { ..starter_score, tempo: 120 }

// The altitudes of an elevator that spends so many ticks in each band.
pub fn stays(stops: [(Band, Int)]) -> List<Altitude> {
  stops.flat_map(((band, ticks)) => List.filled(ticks, middle_of(band)))
}
