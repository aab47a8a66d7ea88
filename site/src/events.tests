import ./score { Score }
import ./sketches { stays, steady_score }

fn story(score: Score, stops: [(Band, Int)]) -> List<Text> {
  entries_of(journey.follow(score, stays(stops)))
    .map(entry => "{entry.count}: {entry.event.words()}")
}

test "a dip into the storm between two exits is canceled" {
  expect story(steady_score, [(:ground, 10), (:storm, 29), (:ground, 100)])
    == ["2: The elevator entered Storm", "4: Canceled the change to Storm"]
}

test "a reversal during a link comes too late" {
  expect story(steady_score, [(:ground, 10), (:storm, 31), (:ground, 130)]) == [
    "2: The elevator entered Storm",
    "5: Lift-off began",
    "5: Too late to cancel Lift-off",
    "9: The music landed in Storm",
    "13: Touchdown began",
    "17: The music landed in Ground",
  ]
}

test "with no route there's one warning, and nothing to cancel" {
  expect story(Score { ..steady_score, links: [] }, [(:ground, 10), (:orbit, 90), (:ground, 10)])
    == ["2: No route to Orbit", "11: The elevator entered Ground"]
}
