// Finds the earliest way for the music to reach a band.
//
// A wait is counted in beats, from the start of the beat that's playing until the first beat in the
// band's loop. It's none where there's no route.
import ./phrase { Beat, Length }
import ./place { Place, is_playable, may_follow }
import ./score { Band, Link, Score }

pub fn wait_for(score: Score, place: Place, target: Band) -> Int? {
  claim (result == 0) == place.is_in(target)
  claim if result is some(beats) { beats >= 0 }

  match place {
    :in_loop(band, beat) => wait_in_loop(score, band, beat, target)
    :in_link(link, beat) =>
      plus(beats_left(link.phrase.beats, beat), wait_from_top(score, link.to, target))
  }
}

// Decides what plays on the next beat. Nothing is remembered from one beat to the next, so a
// reversal cancels any change whose link hasn't begun.
pub fn next_place(score: Score, place: Place, target: Band) -> Place {
  claim may_follow(score, place, result)
  claim if wait_for(score, place, target) is some(beats) and beats > 0 {
    wait_for(score, result, target) == beats - 1
  }

  // The music never leaves the right loop, and never sets off for a band that it can't reach.
  claim if place.is_in(target) { result.is_in(target) }
  claim if wait_for(score, place, target) is none { result == place.carry_on(score) }

  // It leaves only when staying would be later, and then by the first link that's as soon as any.
  claim if place is :in_loop(band, beat) and result is :in_link(chosen, _) {
    wait_for(score, place, target) is some(beats)
      and beats > 0
      and wait_for(score, place.carry_on(score), target) != beats - 1
      and score.links.first_where(link => is_on_time(score, band, beat, link, target)) == chosen
  }

  staying = place.carry_on(score)
  :in_loop(band, beat) = place else return staying
  beats = wait_for(score, place, target) else return staying

  // On a tie it stays in the loop, which leaves longer to cancel.
  if beats == 0 or wait_for(score, staying, target) == beats - 1 { return staying }
  for link in score.links {
    if link.from != band or not score.can_leave(link, beat) { continue }
    leaving = Place.in_link(link, 0)
    if wait_for(score, leaving, target) == beats - 1 { return leaving }
  }

  staying
}

// Whether this link can leave after that beat, and loses no time on the way to the target.
spec fn is_on_time(score: Score, band: Band, beat: Beat, link: Link, target: Band) -> Bool {
  link.from == band
    and score.can_leave(link, beat)
    and wait_for(score, :in_loop(band, beat), target) is some(beats)
    and wait_for(score, :in_link(link, 0), target) == beats - 1
}

// The places from this beat up to the first in the target's loop.
pub fn route(score: Score, start: Place, target: Band) -> List<Place>? {
  claim (result is none) == (wait_for(score, start, target) is none)
  claim if result is some(places) {
    is_playable(score, places)
      and places.first() == start
      and places[places.size - 1].is_in(target)
      and wait_for(score, start, target) == places.size - 1
  }

  beats = try wait_for(score, start, target)
  var places: List<Place> = [start]
  for beat in 0..beats {
    invariant places.size == beat + 1 and places[0] == start and is_playable(score, places)
    invariant wait_for(score, places[beat], target) == beats - beat

    places.push(next_place(score, places[beat], target))
  }

  places
}

// No way of playing the score reaches a band sooner than its wait, however many links it takes. So
// the route is the earliest, and "no route" is said only when there's none.
pub proof fn nothing_arrives_sooner(score: Score, places: [Place], target: Band) {
  require places.size > 0 and is_playable(score, places) and places[places.size - 1].is_in(target)
  claim wait_for(score, places[0], target) is some(beats) and beats <= places.size - 1

  if places.size > 1 {
    nothing_arrives_sooner(score, places[1..], target)
    one_beat_gains_at_most_one(score, places[0], places[1], target)
  }
}

// If a link is the best way to somewhere, then it's the best way to the band that it lands in.
pub proof fn is_chosen_for_its_own_band(score: Score, exit: Beat, link: Link, target: Band) {
  require next_place(score, :in_loop(link.from, exit), target) == :in_link(link, 0)
  claim next_place(score, :in_loop(link.from, exit), link.to) == :in_link(link, 0)

  place = Place.in_loop(link.from, exit)
  one_beat_gains_at_most_one(score, place, :in_link(link, 0), link.to)
  next = next_place(score, place, link.to)
  by_way_of(score, next, link.to, target)
  one_beat_gains_at_most_one(score, place, next, target)
  by_way_of(score, :in_link(link, 0), link.to, target)
}

// A link is chosen over another that could leave with it only by being shorter, or else earlier.
pub proof fn goes_before_its_rival(score: Score, exit: Beat, link: Link, rival: Link) {
  require next_place(score, :in_loop(link.from, exit), link.to) == :in_link(link, 0)
  require score.links.has(rival) and score.can_leave(rival, exit)
  require rival.from == link.from and rival.to == link.to
  claim link.phrase.beats <= rival.phrase.beats
  claim if link.phrase.beats == rival.phrase.beats {
    score.links.find(link) is some(at) and score.links.find(rival) is some(later) and at <= later
  }

  one_beat_gains_at_most_one(score, :in_loop(link.from, exit), :in_link(rival, 0), link.to)
}

// A band is never further off than it would be by way of the top of another loop.
proof fn by_way_of(score: Score, place: Place, stop: Band, target: Band) {
  require not place.is_in(stop) or place.beat() == 0
  decreases wait_for(score, place, stop) else 0
  claim if plus(wait_for(score, place, stop), wait_for(score, :in_loop(stop, 0), target))
      is some(both) {
    wait_for(score, place, target) is some(beats) and beats <= both
  }

  if wait_for(score, place, stop) is some(beats) and beats > 0 {
    next = next_place(score, place, stop)
    by_way_of(score, next, stop, target)
    one_beat_gains_at_most_one(score, place, next, target)
  }
}

proof fn one_beat_gains_at_most_one(score: Score, now: Place, next: Place, target: Band) {
  require may_follow(score, now, next)
  claim if wait_for(score, next, target) is some(later) {
    wait_for(score, now, target) is some(beats) and beats <= later + 1
  }
}

// The first link may lead away from the target. Going round by another loop and landing back at the
// top of this one can be quicker than waiting for an exit that has just gone by.
fn wait_in_loop(score: Score, band: Band, beat: Beat, target: Band) -> Int? {
  if band == target { return 0 }
  other = third_band(band, target)
  sooner(
    by_one_link(score, band, beat, target),
    plus(by_one_link(score, band, beat, other), wait_from_top(score, other, target)),
  )
}

// From the top of a loop it never helps to come back to it, so two links are always enough.
fn wait_from_top(score: Score, band: Band, target: Band) -> Int? {
  if band == target { return 0 }
  other = third_band(band, target)
  sooner(
    by_one_link(score, band, 0, target),
    plus(by_one_link(score, band, 0, other), by_one_link(score, other, 0, target)),
  )
}

fn by_one_link(score: Score, from: Band, beat: Beat, to: Band) -> Int? {
  claim every link in score.links {
    if link.from == from and link.to == to { is_no_later(result, by_link(score, link, beat)) }
  }

  claim result is none or any link in score.links {
    link.from == from and link.to == to and result == by_link(score, link, beat)
  }

  var best: Int? = none
  for link in score.links {
    if link.from == from and link.to == to { best = sooner(best, by_link(score, link, beat)) }
  }

  best
}

fn by_link(score: Score, link: Link, beat: Beat) -> Int? {
  length = score.loop_of(link.from).phrase.beats
  for exit in beat..length {
    if score.can_leave(link, exit) { return exit - beat + 1 + link.phrase.beats }
  }

  for exit in 0..length {
    if score.can_leave(link, exit) {
      return beats_left(length, beat) + exit + 1 + link.phrase.beats
    }
  }

  none
}

// The beat that's playing counts, even if an edit has just cut it off the end of its loop.
fn beats_left(length: Length, beat: Beat) -> Int { max(length - beat, 1) }

table third_band(one: Band, another: Band) -> Band {
  :ground or :storm | :ground or :storm => :orbit
  :ground or :orbit | :ground or :orbit => :storm
  _                 | _                 => :ground
}

fn plus(first: Int?, second: Int?) -> Int? { (try first) + (try second) }

fn sooner(one: Int?, another: Int?) -> Int? {
  if is_no_later(one, another) { one } else { another }
}

fn is_no_later(one: Int?, another: Int?) -> Bool {
  limit = another else return true
  one is some(beats) and beats <= limit
}
