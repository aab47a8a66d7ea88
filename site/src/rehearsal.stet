// Makes up a trip that has the worst possible timing, so that a wait in the report can be heard.
import ./elevator { Altitude }
import ./place { Place }
import ./planner { next_place, wait_for }
import ./ride { Ride, parts_per_beat }
import ./score { Band, Score }
import ./usage
import ./waits

// A trip goes on this long after the music has arrived.
const closing_ticks = 20

// The car hovers this near the edge of a band, so that its jumps are short.
const margin = 30

// The elevator moves to `to` just after the worst place begins. If that's a link, the elevator
// first has to draw the music into it. It's none if there's no route.
pub fn worst_trip(score: Score, from: Band, to: Band) -> List<Altitude>? {
  require from != to
  claim terminates
  claim (result is none) == (waits.longest_wait(score, from, to) is none)
  claim if result is some(altitudes) { altitudes.size > closing_ticks }

  worst = try waits.longest_wait(score, from, to)
  var music = Ride(from), altitudes = List<Altitude>()
  if worst.place is :in_link(link, _) {
    exit = usage.exit_that_takes(score, link) else panic("the worst place can be heard")
    music = Ride(link.from)
    to_exit = play_until(edit music, score, link.from, :in_loop(link.from, exit))
    altitudes.grow_by(1 + to_exit, edge_of(link.from, from))
    altitudes.grow_by(play_until(edit music, score, from, worst.place), edge_of(from, link.from))
  } else {
    altitudes.grow_by(1 + play_until(edit music, score, from, worst.place), edge_of(from, to))
  }

  waited = play_until(edit music, score, to, :in_loop(to, 0))
  altitudes.grow_by(waited + closing_ticks, edge_of(to, from))
  altitudes
}

// Returns the number of ticks that it took.
fn play_until(edit music: Ride, score: Score, target: Band, goal: Place) -> Int {
  proved require beats_until(score, music.place, target, goal) is not none
  claim terminates
  claim music.place == goal and result >= 0

  var ticks = 0
  while music.place != goal {
    invariant beats_until(score, music.place, target, goal) is not none and ticks >= 0
    decreases (beats_until(score, music.place, target, goal) else 0, parts_per_beat - music.part)

    _ = music.tick(score, target)
    ticks += 1
  }

  ticks
}

// How far off a goal is, if it's further on in the target's loop, or in a link that's under way or
// about to begin.
spec fn beats_until(score: Score, now: Place, target: Band, goal: Place) -> Int? {
  match (now, goal) {
    (_, :in_loop(band, last)) => if band != target or last >= score.loop_of(band).phrase.beats {
      none
    } else if now.is_in(band) {
      if now.beat() <= last { last - now.beat() } else { none }
    } else {
      (try wait_for(score, now, target)) + last
    }
    (:in_link(playing, beat), :in_link(link, last)) => if playing == link
        and beat <= last < link.phrase.beats {
      last - beat
    } else {
      none
    }
    (:in_loop(_, _), :in_link(link, last)) => if next_place(score, now, target) == :in_link(link, 0)
        and last < link.phrase.beats {
      last + 1
    } else {
      none
    }
  }
}

fn edge_of(band: Band, facing: Band) -> Altitude {
  claim elevator.band_at(result) == band

  reach = elevator.band_height / 2 - margin
  elevator.middle_of(band) + if Int(facing) > Int(band) { reach } else { -reach }
}
