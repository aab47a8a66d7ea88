// The music that's being played, and the one way to start it afresh.
import ./elevator { Altitude, band_at }
import ./journey { Journey }
import ./ride { Ride, parts_per_beat, tick_ms }
import ./score { Score, max_tempo }

// A replay has an id if it's of a saved trip.
pub data Replay { id: Int? = none, name: Text, altitudes: List<Altitude> where it.size > 0 }

// A recording and a replay each begin a new journey, from the top of a loop, so that they match.
pub type Program = driving | recording | replaying(Replay)

// A program that's `cued` is waiting for a beat on which it wouldn't cut a link short.
pub type Performance { pub readonly journey: Journey, pub readonly cued: Program? }
  claim every pub method { lets_link_finish(old @journey.music, @journey.music) }

// A link that's playing stays on its beat until that has at most a tick left. Then it goes on to
// its next beat, or if there's none, to the top of a loop.
spec fn lets_link_finish(before: Ride, after: Ride) -> Bool {
  :in_link(link, beat) = before.place else return true
  if after.place == before.place {
    return after.count == before.count and after.part >= before.part
  }

  before.part + max_tempo * tick_ms >= parts_per_beat
    and if beat + 1 < link.phrase.beats {
      after.place is :in_link(same, next) and same == link and next == beat + 1
    } else {
      after.place is :in_loop(_, 0)
    }
}

pub fn Performance.new(score: Score, altitude: Altitude) -> Performance {
  claim result.journey == Journey(score, altitude) and result.cued is none

  Performance { journey: Journey(score, altitude), cued: none }
}

// Returns true if the program began at once, which it does if the music is at rest in a loop.
pub fn Performance.cue(
  edit self,
  next: Program,
  score: Score,
  altitude: Altitude,
  is_playing: Bool,
) -> Bool {
  claim result == (not is_playing and old @journey.music.place is :in_loop(_, _))
  claim if result {
    @journey == Journey(score, next.first_altitude(altitude)) and @cued is none
  } else {
    @journey == old @journey and @cued == next
  }

  if is_playing or @journey.music.place is :in_link(_, _) {
    @cued = next
    return false
  }

  @begin(next, score, altitude)
  true
}

pub fn Performance.cancel_cue(edit self) {
  claim @journey == old @journey and @cued is none

  @cued = none
}

// Returns the program that was cued, if it began on this tick.
pub fn Performance.tick(edit self, score: Score, altitude: Altitude) -> Program? {
  spec onward = (old @journey.music).after_tick(score, band_at(altitude))
  spec has_link_to_finish =
    old @journey.music.place is :in_link(link, beat) and beat + 1 < link.phrase.beats

  // It begins on the first new beat that isn't owed to a link, and no sooner or later.
  claim result
    == if onward.count > old @journey.music.count and not has_link_to_finish {
      old @cued
    } else {
      none
    }

  claim if result is some(begun) {
    @journey == Journey(score, begun.first_altitude(altitude)) and @cued is none
  } else {
    @journey.music == onward and @cued == old @cued
  }

  @journey.advance(score, altitude)

  // A link's first beat hasn't been heard yet, so the program can take its place.
  is_mid_link = @journey.music.place is :in_link(_, beat) and beat > 0
  if @journey.frame.onset == :nothing or is_mid_link { return none }
  next = try @cued.take()
  @begin(next, score, altitude)
  next
}

fn Performance.begin(edit self, next: Program, score: Score, altitude: Altitude) {
  @journey = Journey(score, next.first_altitude(altitude))
  @cued = none
}

// Where the elevator is as this program begins.
fn Program.first_altitude(self, present: Altitude) -> Altitude {
  if self is :replaying(replay) { replay.altitudes[0] } else { present }
}
