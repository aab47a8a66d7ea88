// The trips that a first visit opens with.
import ./elevator { Altitude }
import ./journey
import ./starter { starter_score }
import ./trip { Trip }

pub const tour = drive(1, "The grand tour", [
  (40, 10),
  (370, 52),
  (180, 36),
  (470, 230),
  (860, 330),
  (60, 320),
])

pub const sample_trips: List<Trip> = [
  tour,
  drive(2, "Cold feet", [
    (220, 4), (360, 22), (230, 28), (400, 34), (200, 150), (380, 24), (120, 110),
  ]),
]

// Each leg sends the car toward an altitude for so many ticks.
fn drive(id: Int, name: Text, legs: [(Altitude, Int)]) -> Trip {
  var car = elevator.parked_at(legs[0].0), altitudes = List<Altitude>()
  for (goal, ticks) in legs {
    car.goal = goal
    for _ in 0..ticks {
      car.tick()
      altitudes.push(car.altitude)
    }
  }

  trip.trip_of(id, name, journey.follow(starter_score, altitudes))
    else panic("the samples are short")
}
