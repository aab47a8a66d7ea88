// Follows the elevator and the music together, with a frame for each tick. The charts, the log and
// the figures for a trip are all made from these frames.
import ./elevator { Altitude, band_at, middle_of }
import ./phrase
import ./place { Place, is_playable }
import ./planner
import ./ride { Ride }
import ./score { Band, Score }

pub type Section = band_loop(Band) | link(name: Text, from: Band, to: Band)

// What began on this tick. An exit is the first beat after a marked exit, taken or not.
pub type Onset = nothing | beat | exit

// `level` is where the music is drawn, as an altitude. It slopes from band to band during a link.
pub data Frame {
  tick: Int,
  count: Int,
  onset: Onset,
  altitude: Altitude,
  section: Section,
  level: Int,
  has_route: Bool,
}

pub type Journey { pub readonly music: Ride, pub readonly frame: Frame }
  claim shows(@frame, @music)

// A frame has the music's own beat count and section.
spec fn shows(frame: Frame, music: Ride) -> Bool {
  frame.count == music.count and match music.place {
    :in_loop(band, _) => frame.section == :band_loop(band)
    :in_link(link, _) => frame.section == :link(link.name, link.from, link.to)
  }
}

// What someone who reads a chart must never see: a beat that's skipped, a change between beats, a
// loop that's left with no exit or no link, or a link that lands in the wrong band.
spec fn is_smooth(before: Frame, after: Frame) -> Bool {
  after.tick == before.tick + 1
    and after.count == before.count + (if after.onset == :nothing { 0 } else { 1 })
    and (after.section == before.section or match before.section {
      :band_loop(band) =>
        after.onset == :exit and after.section is :link(_, from, _) and from == band
      :link(_, _, to) => after.onset == :beat and after.section == :band_loop(to)
    })
}

// The music on this tick of a trip.
spec fn music_at(score: Score, altitudes: [Altitude], tick: Int) -> Ride {
  require 0 <= tick < altitudes.size
  decreases tick

  target = band_at(altitudes[tick])
  if tick == 0 {
    Ride(target)
  } else {
    music_at(score, altitudes, tick - 1).after_tick(score, target)
  }
}

pub fn Frame.target(self) -> Band { band_at(@altitude) }

pub fn Frame.is_in_step(self) -> Bool { @section == :band_loop(@target()) }

// The music starts at the top of the loop for the elevator's band.
pub fn Journey.new(score: Score, altitude: Altitude) -> Journey {
  claim result.music == Ride(band_at(altitude))
  claim result.frame.tick == 0 and result.frame.onset == :beat and result.frame.altitude == altitude
  claim result.frame.has_route

  music = Ride(band_at(altitude))
  Journey { music, frame: frame_of(score, music, altitude, 0, :beat) }
}

pub fn Journey.advance(edit self, score: Score, altitude: Altitude) {
  claim @music == (old @music).after_tick(score, band_at(altitude))
  claim is_smooth(old @frame, @frame) and @frame.altitude == altitude
  claim @frame.has_route == (planner.wait_for(score, @music.place, band_at(altitude)) is not none)
  claim (@frame.onset == :exit)
    == (@music.count > old @music.count
      and old @music.place is :in_loop(band, beat)
      and score.loop_of(band).exits.has(beat)
      and beat < score.loop_of(band).phrase.beats)

  is_at_exit = @music.place is :in_loop(band, beat) and score.loop_of(band).has_exit(beat)
  is_new_beat = @music.tick(score, band_at(altitude))
  onset: Onset = if not is_new_beat { :nothing } else if is_at_exit { :exit } else { :beat }
  @frame = frame_of(score, @music, altitude, @frame.tick + 1, onset)
}

// The frames that would come next, if the elevator stayed at this altitude.
pub fn Journey.forecast(self, score: Score, altitude: Altitude, ticks: Size) -> List<Frame> {
  var ahead = copy self, frames = List<Frame>()
  for _ in 0..ticks {
    ahead.advance(score, altitude)
    frames.push(ahead.frame)
  }

  frames
}

// The frames of a whole journey, given the altitude at each tick.
pub fn follow(score: Score, altitudes: [Altitude]) -> List<Frame> {
  claim result.size == altitudes.size
  claim every tick, frame in result {
    frame.tick == tick
      and frame.altitude == altitudes[tick]
      and shows(frame, music_at(score, altitudes, tick))
  }

  claim every tick in 1..result.size { is_smooth(result[tick - 1], result[tick]) }

  var journey = Journey(score, altitudes.first() else return [])
  var frames: List<Frame> = [journey.frame]
  for tick in 1..altitudes.size {
    invariant frames.size == tick and frames[tick - 1] == journey.frame
    invariant journey.music == music_at(score, altitudes, tick - 1)

    journey.advance(score, altitudes[tick])
    frames.push(journey.frame)
  }

  frames
}

// The place for each beat of a journey. If that ends during a link, the link is played out.
pub fn places_played(score: Score, altitudes: [Altitude]) -> List<Place> {
  claim terminates
  claim is_playable(score, result) and result.last() is not some(:in_link(_, _))

  // They're the beats that the trip's chart shows, and only a link's end and landing are added.
  claim every tick in 0..altitudes.size { has_beat(result, music_at(score, altitudes, tick)) }
  claim if altitudes.is_empty() {
    result.is_empty()
  } else {
    every i in music_at(score, altitudes, altitudes.size - 1).count..result.size {
      i > 0 and result[i - 1] is :in_link(_, _)
    }
  }

  var music = Ride(band_at(altitudes.first() else return []))
  var places: List<Place> = [music.place]
  for tick in 1..altitudes.size {
    invariant music == music_at(score, altitudes, tick - 1) and places.size == music.count
    invariant is_playable(score, places)
    invariant every i in 0..tick { has_beat(places, music_at(score, altitudes, i)) }

    if music.tick(score, band_at(altitudes[tick])) { places.push(music.place) }
  }

  while places[places.size - 1] is :in_link(_, _) {
    invariant places.size >= music.count and is_playable(score, places)
    invariant every i in 0..altitudes.size { has_beat(places, music_at(score, altitudes, i)) }
    invariant every i in music.count..places.size { places[i - 1] is :in_link(_, _) }
    decreases if places[places.size - 1] is :in_link(_, beat) { phrase.max_beats - beat } else { 0 }

    places.push(places[places.size - 1].carry_on(score))
  }

  places
}

spec fn has_beat(places: [Place], music: Ride) -> Bool {
  places.get(music.count - 1) == music.place
}

fn frame_of(score: Score, music: Ride, altitude: Altitude, tick: Int, onset: Onset) -> Frame {
  Frame {
    tick,
    count: music.count,
    onset,
    altitude,
    section: section_of(music.place),
    level: level_of(music),
    has_route: planner.wait_for(score, music.place, band_at(altitude)) is not none,
  }
}

fn section_of(place: Place) -> Section {
  match place {
    :in_loop(band, _) => :band_loop(band)
    :in_link(link, _) => :link(link.name, link.from, link.to)
  }
}

fn level_of(music: Ride) -> Int {
  :in_link(link, beat) = music.place else return middle_of(music.place.band())
  played = beat * ride.parts_per_beat + music.part
  climb = middle_of(link.to) - middle_of(link.from)
  middle_of(link.from) + climb * played / (link.phrase.beats * ride.parts_per_beat)
}
