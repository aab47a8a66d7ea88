expect [0, 299, 300, 599, 600, 899].map(altitude => band_at(altitude))
  == [:ground, :ground, :storm, :storm, :orbit, :orbit]

expect [0, 300, 600, 899].map(altitude => kilometers(altitude).to_fixed(0))
  == ["0", "2", "100", "35786"]

test "the car gets to its goal, and stays there" (start: Car) {
  var car = start
  for _ in 0..140 { car.tick() }
  expect car.altitude == start.goal and not car.is_moving()
}
