// Makes up a trip that has the worst possible timing, so that a wait in the report can be heard.
import ./elevator { Altitude }
import ./place { Place }
import ./ride { Ride }
import ./score { Band, Score }
import ./waits { Worst }

// A trip goes on this long after the music has arrived.
const closing_ticks = 20

// The car hovers this near the edge of a band, so that its jumps are short.
const margin = 30

// The elevator moves to `to` just after the worst place begins. If that's a link, the elevator
// first has to draw the music into it.
pub fn worst_trip(score: Score, worst: Worst, to: Band) -> List<Altitude> {
  var legs = List<(Band, Place)>()
  match worst.place {
    :in_loop(band, _) => legs.push((band, worst.place))
    :in_link(link, _) => {
      exit = waits.exit_that_takes(score, link) else panic("the worst place can be heard")
      legs.push((link.from, :in_loop(link.from, exit)))
      legs.push((link.to, worst.place))
    }
  }

  legs.push((to, :in_loop(to, 0)))
  var music = Ride(legs[0].0)
  var altitudes: List<Altitude> = [edge_of(legs[0].0, legs[1].0)]
  for i, (band, until_place) in legs {
    altitude = edge_of(band, legs[if i == 0 { 1 } else { i - 1 }].0)
    while music.place != until_place {
      _ = music.tick(score, band)
      altitudes.push(altitude)
    }
  }

  altitudes + List.filled(closing_ticks, altitudes[altitudes.size - 1])
}

fn edge_of(band: Band, facing: Band) -> Altitude {
  reach = elevator.band_height / 2 - margin
  elevator.middle_of(band) + if Int(facing) > Int(band) { reach } else { -reach }
}
