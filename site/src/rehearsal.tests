import ./sketches { Sketch, stays }
import ./starter { starter_score }
import ./trip
import ./journey

fn measured_seconds(score: Score, altitudes: [Altitude]) -> F64 {
  ride.ticks_in_seconds(trip.outcome_of(journey.follow(score, altitudes)).longest_wait)
}

// The elevator moves on the tick after the beat, and the landing is seen on a tick too.
fn expect_worst_trip_to_match(score: Score, from: Band, to: Band) {
  worst = waits.longest_wait(score, from, to) else return
  reported = F64(worst.beats) * ride.beat_seconds(score.tempo)
  altitudes = worst_trip(score, from, to) else panic("there's a route")
  expect reported - 0.1 < measured_seconds(score, altitudes) <= reported
}

test "each worst trip of the starter score waits as long as the report says" {
  (from, to) = (each(Band.ground, :storm, :orbit), each(Band.ground, :storm, :orbit))
  if from != to { expect_worst_trip_to_match(starter_score, from, to) }
}

test "a worst trip of any score waits as long as the report says" (
  sketch: Sketch,
  from: Band,
  to: Band,
) {
  if from != to { expect_worst_trip_to_match(sketch.score(), from, to) }
}

type Ticks = Int where 1 <= it <= 60

test "no trip waits longer than the report says" (sketch: Sketch, stops: List<(Band, Ticks)>) {
  score = sketch.score()
  var longest = 0
  for from in Band.all {
    for to in Band.all {
      longest = max(longest, waits.longest_wait(score, from, to)?.beats else return)
    }
  }

  altitudes = stays(stops.map(((band, ticks)) => (band, Int(ticks))))
  expect measured_seconds(score, altitudes) <= F64(longest) * ride.beat_seconds(score.tempo)
}
