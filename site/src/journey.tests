import ./sketches { stays, steady_score }

test "frames mark each beat and exit, and a link slopes between its bands" {
  frames = follow(steady_score, stays([(:ground, 1), (:storm, 125)]))
  expect frames.count(frame => frame.onset != :nothing) == 13
  expect frames.filter(frame => frame.onset == :exit).map(frame => frame.tick) == [40, 120]
  expect [39, 40, 50, 60, 80].map(tick => frames[tick].level) == [150, 150, 225, 300, 450]
  expect frames.find_last_where(frame => not frame.is_in_step()) == 79
}

test "the forecast is what then happens" (altitude: Altitude) {
  journey = Journey(steady_score, 0)
  expect journey.forecast(steady_score, altitude, 200)
    == follow(steady_score, [0] + List.filled(200, altitude))[1..]
}
