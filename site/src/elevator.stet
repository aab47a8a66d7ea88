// The car, and the bands that it passes through.
import ./score { Band }

// Each band gets an equal stretch of the cable, so altitude is in units of the cable's drawing.
pub const band_height = 300
pub const top = 3 * band_height - 1

pub type Altitude = Int where 0 <= it <= top

// The most that the car moves in one tick.
pub table Pace | speed: Int {
  cruise       | 7
  dash         | 70
}

pub data Car { altitude: Altitude, goal: Altitude, pace: Pace = :cruise }

pub fn band_at(altitude: Altitude) -> Band {
  claim (result == :ground) == (altitude < band_height)
  claim (result == :orbit) == (altitude >= 2 * band_height)

  Band.all[altitude / band_height]
}

pub fn middle_of(band: Band) -> Altitude {
  claim band_at(result) == band

  Int(band) * band_height + band_height / 2
}

pub fn parked_at(altitude: Altitude) -> Car { Car { altitude, goal: altitude } }

pub fn Car.is_moving(self) -> Bool { @altitude != @goal }

// The car slows as it nears its goal, and never overshoots.
pub fn Car.tick(edit self) {
  claim @goal == old @goal
  claim if old @altitude < @goal { old @altitude < @altitude <= @goal }
  claim if old @altitude > @goal { old @altitude > @altitude >= @goal }

  distance = min((@goal - @altitude).abs().ceil_div(2), @pace.speed)
  @altitude += if @goal > @altitude { distance } else { -distance }
}

// The ground ends at 2 km, the storm at the edge of space, and the cable at geostationary orbit.
pub fn kilometers(altitude: Altitude) -> F64 {
  through = F64(altitude % band_height) / F64(band_height - 1)
  match band_at(altitude) {
    :ground => 2.0 * through * through
    :storm => 2.0 * 50.0.pow(through)
    :orbit => 100.0 * 357.86.pow(through)
  }
}
