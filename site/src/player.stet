// The elevator and the music, as they are right now.
import ./elevator { Altitude, Pace }
import ./events { Entry }
import ./journey { Frame, Journey }
import ./ride
import ./score { Band }
import ./speaker { Speaker }
import ./studio
import ./tones

const tick_length = Duration.from_ms(ride.tick_ms)
const start_altitude = 40
pub const frames_kept = 200
const entries_kept = 3

// After a longer stall than this, the music carries on late and doesn't rush to catch up.
const longest_catch_up = 200ms

pub type Transport = unstarted | playing | paused

pub var transport = Transport.unstarted
pub var car = elevator.parked_at(start_altitude)
pub var journey = Journey(studio.score, start_altitude)

// Only the latest frames and entries are kept, since a journey can go on for hours.
pub var recent_frames: List<Frame> = [@journey.frame]
pub var log = List<Entry>()

pub live is_playing = @transport == :playing
pub live target = elevator.band_at(@car.altitude)
pub live place = @journey.music.place

// This is the speaker's clock, which counts every tick that has been played.
var ticks = 0

pub fn play() {
  if @transport == :unstarted { sound_beat() }
  @transport = :playing
}

pub fn pause() { @transport = :paused }

pub fn play_or_pause() {
  if @is_playing { pause() } else { play() }
}

// The first touch of the elevator starts the music, but a pause is respected.
pub fn drive_to(goal: Altitude, pace: Pace) {
  if @transport == :unstarted { play() }
  @car.goal = goal
  @car.pace = pace
}

pub fn call_to(band: Band) { drive_to(elevator.middle_of(band), :cruise) }

pub fn brake() { @car.goal = @car.altitude }

// This uses timers and not frames, so that the music goes on in a hidden tab.
task keep_time {
  run while @is_playing or @car.is_moving()

  var due = Clock.monotonic()
  loop {
    due = due + tick_length
    await sleep(max(due - Clock.monotonic(), 0ms))
    if Clock.monotonic() - due > longest_catch_up { due = Clock.monotonic() }
    tick()
  }
}

fn tick() {
  @car.tick()
  if not @is_playing { return }
  @ticks += 1
  before = @journey.frame
  @journey.advance(studio.score, @car.altitude)
  if @journey.frame.onset != :nothing { sound_beat() }
  @recent_frames.push(@journey.frame)
  keep_last(edit @recent_frames, frames_kept)
  for entry in events.entries_between(before, @journey.frame) {
    @log.push(entry)
    keep_last(edit @log, entries_kept)
  }
}

fn keep_last<T>(edit items: List<T>, count: Size) {
  items.remove_range(0, max(items.size - count, 0))
}

// A beat seldom falls right on a tick, so it's dated back to when it really began.
fn sound_beat() {
  tempo = studio.score.tempo
  began = ride.ticks_in_seconds(@ticks) - @journey.music.fraction() * ride.beat_seconds(tempo)
  Speaker.play_beat(tones.tones_of_beat(@place.phrase(studio.score), @place.beat(), tempo), began)
}
