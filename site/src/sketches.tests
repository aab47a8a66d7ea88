// Scores and trips for tests.
import ./elevator { Altitude, middle_of }
import ./phrase { Beat, Length, Phrase }
import ./score { Band, Link, Loop, Score }
import ./starter { starter_score }

pub fn silence(beats: Length) -> Phrase { Phrase { beats, voice: :bell, chords: [:c_major; 4] } }

pub fn silent_loop(beats: Length, exits: List<Beat>) -> Loop {
  Loop { phrase: silence(beats), exits }
}

pub fn silent_link(from: Band, to: Band, beats: Length, only_exit: Beat? = none) -> Link {
  Link { id: 0, name: "{from.label} to {to.label}", from, to, only_exit, phrase: silence(beats) }
}

// At this tempo, a beat is ten ticks.
pub const steady_score = Score { ..starter_score, tempo: 120 }

// This is cut into as many clips as a score can be.
pub fn most_clips() -> Score {
  written = silent_loop(16, List.filled_by(16, beat => Beat(beat)))
  links = List.filled_by(18, i => Link {
    ..silent_link(Band.all[i % 3], Band.all[(i + 1) % 3], 16, only_exit: i / 3),
    id: i + 1,
    name: "W".repeat(24),
  })

  Score { tempo: 60, ground: written, storm: written, orbit: written, links }
}

// The altitudes of an elevator that spends so many ticks in each band.
pub fn stays(stops: [(Band, Int)]) -> List<Altitude> {
  stops.flat_map(((band, ticks)) => List.filled(ticks, middle_of(band)))
}

pub type Short = Int where 1 <= it <= 6
pub type EarlyBeat = Int where 0 <= it < 6

pub data LinkSketch { beats: Short, only_exit: EarlyBeat? }

pub data LoopSketch {
  beats: Short,
  exits: List<EarlyBeat>,
  onward: List<LinkSketch>,
  back: List<LinkSketch>,
}

// A generated Score seldom has a route, so tests generate one of these, whose numbers are small.
pub data Sketch { tempo: score.Tempo, loops: [LoopSketch; 3] }

pub fn Sketch.score(self) -> Score {
  var links = List<Link>()
  for i, sketch in @loops {
    for turn, sketches in [sketch.onward, sketch.back] {
      for link in sketches[..min(sketches.size, 3)] {
        links.push(
          silent_link(
            Band.all[i],
            Band.all[(i + turn + 1) % 3],
            link.beats,
            only_exit: link.only_exit,
          )
        )
      }
    }
  }

  loops = @loops.map(
    sketch => silent_loop(sketch.beats, sketch.exits.map(exit => Beat(exit % sketch.beats)))
  )
  Score { tempo: @tempo, ground: loops[0], storm: loops[1], orbit: loops[2], links }
}
