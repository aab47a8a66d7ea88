// Works out the longest that the music can keep the elevator waiting.
import ./place { Place }
import ./planner { next_place, wait_for }
import ./ride { Ride }
import ./score { Band, Link, Score }
import ./usage

// The wait is longest if the elevator crosses into the new band just as this place begins.
pub data Worst { place: Place, beats: Int }

// The longest wait for `to`, while the music is in `from`'s loop or in a link that lands there.
// It's none if there's no route.
pub fn longest_wait(score: Score, from: Band, to: Band) -> Worst? {
  claim if result is some(worst) {
    every place: Place {
      if place.band() == from and can_be_heard(score, place) {
        wait_for(score, place, to) is some(beats) and beats <= worst.beats
      }
    }
  }

  // The figure isn't just a bound, since that wait really happens.
  claim if result is some(worst) {
    worst.place.band() == from
      and can_be_heard(score, worst.place)
      and wait_for(score, worst.place, to) == worst.beats
  }

  claim if result is none {
    any place: Place {
      place.band() == from and can_be_heard(score, place) and wait_for(score, place, to) is none
    }
  }

  worst_of(score, places_bound_for(score, from), to)
}

// Any beat of a loop can be heard, and any beat of a link that's used.
spec fn can_be_heard(score: Score, place: Place) -> Bool {
  match place {
    :in_loop(band, beat) => beat < score.loop_of(band).phrase.beats
    :in_link(link, beat) =>
      beat < link.phrase.beats and score.links.has(link) and usage.is_used(score, link)
  }
}

// However the elevator moves, the music plays nothing else. So the report leaves out no wait.
pub proof fn nothing_else_is_heard(score: Score, place: Place, target: Band) {
  claim can_be_heard(score, Ride(target).place)
  claim if can_be_heard(score, place) { can_be_heard(score, next_place(score, place, target)) }

  // A link that's about to begin is used, since this very exit takes it.
  if place is :in_loop(_, exit) and next_place(score, place, target) is :in_link(link, _) {
    prove next_place(score, :in_loop(link.from, exit), target) == :in_link(link, 0)
    prove usage.is_used(score, link)
  }
}

fn places_bound_for(score: Score, band: Band) -> List<Place> {
  claim result.size > 0
  claim every place: Place {
    result.has(place) == (place.band() == band and can_be_heard(score, place))
  }

  var places = beats_of_loop(score, band)
  for i, link in score.links {
    invariant every place: Place {
      places.has(place)
        == (place.band() == band
          and can_be_heard(score, place)
          and (place is not :in_link(_, _)
            or place is :in_link(heard, _) and score.links[..i].has(heard)))
    }

    if link.to == band and usage.is_used(score, link) { places.append(beats_of_link(link)) }
  }

  places
}

fn beats_of_loop(score: Score, band: Band) -> List<Place> {
  claim result.size > 0
  claim every place: Place {
    result.has(place) == (place.is_in(band) and place.beat() < score.loop_of(band).phrase.beats)
  }

  List.filled_by(score.loop_of(band).phrase.beats, beat => Place.in_loop(band, beat))
}

fn beats_of_link(link: Link) -> List<Place> {
  claim every place: Place {
    result.has(place)
      == (place is :in_link(heard, beat) and heard == link and beat < link.phrase.beats)
  }

  List.filled_by(link.phrase.beats, beat => Place.in_link(copy link, beat))
}

fn worst_of(score: Score, places: [Place], to: Band) -> Worst? {
  require places.size > 0
  claim (result is none) == (any place in places { wait_for(score, place, to) is none })
  claim if result is some(worst) {
    places.has(worst.place)
      and wait_for(score, worst.place, to) == worst.beats
      and every place in places {
        wait_for(score, place, to) is some(beats) and beats <= worst.beats
      }
  }

  var worst = Worst { place: places[0], beats: try wait_for(score, places[0], to) }
  for place in places {
    beats = try wait_for(score, place, to)
    if beats > worst.beats { worst = Worst { place, beats } }
  }

  worst
}

// The wait from each beat of a loop. It's empty if there's no route.
pub fn waits_by_beat(score: Score, from: Band, to: Band) -> List<Int> {
  spec length = score.loop_of(from).phrase.beats
  claim result.size
    == if any beat in 0..length { wait_for(score, :in_loop(from, beat), to) is none } {
      0
    } else {
      length
    }

  claim every beat, wait in result { wait_for(score, :in_loop(from, beat), to) == wait }

  var waits = List<Int>()
  for beat in 0..score.loop_of(from).phrase.beats {
    waits.push(wait_for(score, :in_loop(from, beat), to) else return [])
  }

  waits
}

// The bands that the music can't get to from this place.
pub fn cut_off_from(score: Score, place: Place) -> List<Band> {
  claim every band: Band { result.has(band) == (wait_for(score, place, band) is none) }

  Band.all.filter(band => wait_for(score, place, band) is none)
}
