// A ride is one unbroken performance of the score. Its time passes in fixed ticks, so the same trip
// always gives the same music, however fast or slow the browser is.
import ./place { Place, may_follow }
import ./planner
import ./score { Band, Score }

pub const tick_ms = 50

// A millisecond is `tempo` of these, so beats never drift through rounding.
pub const parts_per_beat = 60_000

// `count` is the number of the beat that's playing, and `part` is how much of it has gone. Other
// files can change a Ride only by `tick`.
pub type Ride { pub readonly count: Int, pub readonly part: Int, pub readonly place: Place }
  claim 0 <= @part < parts_per_beat

pub fn Ride.new(band: Band) -> Ride {
  claim result.count == 1 and result.part == 0 and result.place == :in_loop(band, 0)

  Ride { count: 1, part: 0, place: :in_loop(band, 0) }
}

// Returns true if a new beat began. The score and the target may differ from one tick to the next.
pub fn Ride.tick(edit self, score: Score, target: Band) -> Bool {
  // The beat count never skips, and no time is lost or gained at a change.
  claim @count == old @count + if result { 1 } else { 0 }
  claim @count * parts_per_beat + @part
    == old @count * parts_per_beat + old @part + score.tempo * tick_ms

  // The music moves only on a beat, only as the rules allow, and by the earliest route.
  claim if result { may_follow(score, old @place, @place) } else { @place == old @place }
  claim if result { @place == planner.next_place(score, old @place, target) }

  part = @part + score.tempo * tick_ms
  if part < parts_per_beat {
    @part = part
    return false
  }

  @part = part - parts_per_beat
  @count += 1
  @place = planner.next_place(score, @place, target)
  true
}

// Other claims use this to say that their music moves by `tick`, and so keeps all of its rules.
pub fn Ride.after_tick(self, score: Score, target: Band) -> Ride {
  var next = copy self
  _ = next.tick(score, target)
  next
}

// How much of the present beat has gone, from 0 to 1.
pub fn Ride.fraction(self) -> F64 { F64(@part) / F64(parts_per_beat) }

pub fn beat_seconds(tempo: Int) -> F64 { 60.0 / F64(tempo) }

pub fn ticks_in_seconds(ticks: Int) -> F64 { F64(ticks * tick_ms) / 1000.0 }
