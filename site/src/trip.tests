import ./score { Band, Score }
import ./sketches { stays, steady_score }

expect [0, 19, 20, 1300].map(ticks => clock_text(ticks)) == ["0:00", "0:00", "0:01", "1:05"]

fn outcome(score: Score, stops: [(Band, Int)]) -> Outcome {
  outcome_of(journey.follow(score, stays(stops)))
}

test "a wait runs from a crossing to the landing, and begins again at the next crossing" {
  // The music lands in orbit on tick 160, and the elevator has been there since tick 60.
  found =
    outcome(steady_score, [(:ground, 5), (:storm, 5), (:ground, 10), (:storm, 40), (:orbit, 120)])
  expect (found.links, found.cancellations, found.longest_wait) == (2, 1, 100)
  expect not found.is_wait_unfinished and not found.is_cut_off
}

test "a trip can end while the music is still on its way, or has no way" {
  found = outcome(steady_score, [(:ground, 5), (:orbit, 20)])
  expect found.longest_wait == 20 and found.is_wait_unfinished
  expect outcome(Score { ..steady_score, links: [] }, [(:ground, 5), (:orbit, 20)]).is_cut_off
}

test "a trip that goes nowhere has no wait" {
  found = outcome(steady_score, [(:storm, 50)])
  expect found.longest_wait == 0 and not found.is_wait_unfinished
}
