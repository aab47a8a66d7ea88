import ./sketches { stays, steady_score }

expect stretches_of([]).is_empty()

test "each stretch begins where the last one ended" {
  frames = journey.follow(steady_score, stays([(:ground, 45), (:storm, 76)]))
  exit = Point { tick: 80, level: 150 }
  landing = Point { tick: 100, level: 450 }
  expect stretches_of(frames) == [
    Stretch { section: :band_loop(:ground), start: Point { tick: 0, level: 150 }, end: exit },
    Stretch { section: :link("Thunderclap", :ground, :storm), start: exit, end: landing },
    Stretch { section: :band_loop(:storm), start: landing, end: Point { tick: 120, level: 450 } },
  ]
}
