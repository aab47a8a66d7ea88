// Follows the elevator and the music together, with a frame for each tick. The charts, the log and
// the figures for a trip are all made from these frames.
import ./elevator { Altitude, band_at, middle_of }
import ./place { Place }
import ./planner
import ./ride { Ride }
import ./score { Band, Score }

pub type Section = band_loop(Band) | link(name: Text, from: Band, to: Band)

// What began on this tick. An exit is the first beat after a marked exit, taken or not.
pub type Onset = nothing | beat | exit

// `level` is where the music is drawn, as an altitude. It slopes from band to band during a link.
pub data Frame {
  tick: Int,
  count: Int,
  onset: Onset,
  altitude: Altitude,
  section: Section,
  level: Int,
  has_route: Bool,
}

pub type Journey { pub readonly music: Ride, pub readonly frame: Frame }

pub fn Frame.target(self) -> Band { band_at(@altitude) }

pub fn Frame.is_in_step(self) -> Bool { @section == :band_loop(@target()) }

// The music starts at the top of the loop for the elevator's band.
pub fn Journey.new(score: Score, altitude: Altitude) -> Journey {
  music = Ride(band_at(altitude))
  Journey { music, frame: frame_of(score, music, altitude, 0, :beat) }
}

pub fn Journey.advance(edit self, score: Score, altitude: Altitude) {
  is_at_exit = @music.place is :in_loop(band, beat) and score.loop_of(band).has_exit(beat)
  is_new_beat = @music.tick(score, band_at(altitude))
  onset: Onset = if not is_new_beat { :nothing } else if is_at_exit { :exit } else { :beat }
  @frame = frame_of(score, @music, altitude, @frame.tick + 1, onset)
}

// The frames that would come next, if the elevator stayed at this altitude.
pub fn Journey.forecast(self, score: Score, altitude: Altitude, ticks: Size) -> List<Frame> {
  var ahead = copy self, frames = List<Frame>()
  for _ in 0..ticks {
    ahead.advance(score, altitude)
    frames.push(ahead.frame)
  }

  frames
}

// The frames of a whole journey, given the altitude at each tick.
pub fn follow(score: Score, altitudes: [Altitude]) -> List<Frame> {
  var journey = Journey(score, altitudes.first() else return [])
  var frames: List<Frame> = [journey.frame]
  for altitude in altitudes[1..] {
    journey.advance(score, altitude)
    frames.push(journey.frame)
  }

  frames
}

// The place for each beat of a journey. If that ends during a link, the link is played out.
pub fn places_played(score: Score, altitudes: [Altitude]) -> List<Place> {
  var music = Ride(band_at(altitudes.first() else return []))
  var places: List<Place> = [music.place]
  for altitude in altitudes[1..] {
    if music.tick(score, band_at(altitude)) { places.push(music.place) }
  }

  while places[places.size - 1] is :in_link(_, _) {
    places.push(places[places.size - 1].carry_on(score))
  }

  places
}

fn frame_of(score: Score, music: Ride, altitude: Altitude, tick: Int, onset: Onset) -> Frame {
  Frame {
    tick,
    count: music.count,
    onset,
    altitude,
    section: section_of(music.place),
    level: level_of(music),
    has_route: planner.wait_for(score, music.place, band_at(altitude)) is not none,
  }
}

fn section_of(place: Place) -> Section {
  match place {
    :in_loop(band, _) => :band_loop(band)
    :in_link(link, _) => :link(link.name, link.from, link.to)
  }
}

fn level_of(music: Ride) -> Int {
  :in_link(link, beat) = music.place else return middle_of(music.place.band())
  played = beat * ride.parts_per_beat + music.part
  climb = middle_of(link.to) - middle_of(link.from)
  middle_of(link.from) + climb * played / (link.phrase.beats * ride.parts_per_beat)
}
