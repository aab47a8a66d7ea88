import ./sketches { steady_score }
import ./starter { starter_score }

// At 120 beats a minute, a beat is ten ticks.
fn play(edit ride: Ride, target: Band, beats: Int) {
  for _ in 0..beats * 10 { _ = ride.tick(steady_score, target) }
}

test "a minute has as many beats as the tempo says" (tempo: score.Tempo) {
  played = Score { ..starter_score, tempo }
  var ride = Ride(:ground)
  for tick in 0..1200 { _ = ride.tick(played, Band.all[tick / 70 % 3]) }
  expect ride.count == tempo + 1 and ride.part == 0
}

test "a reversal just before the exit cancels the change" {
  var ride = Ride(:ground)
  for _ in 0..39 { _ = ride.tick(steady_score, :storm) }
  _ = ride.tick(steady_score, :ground)
  expect ride.place == :in_loop(:ground, 4)
}

test "a reversal just after the exit lets the link finish, and then comes back" {
  var ride = Ride(:ground)
  play(edit ride, :storm, 4)
  expect ride.place == :in_link(steady_score.links[0], 0)
  play(edit ride, :ground, 4)
  expect ride.place == :in_loop(:storm, 0)
  play(edit ride, :ground, 8)
  expect ride.place == :in_loop(:ground, 0) and ride.count == 17
}
