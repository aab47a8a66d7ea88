// The elevator and the music, as they are right now.
import ./elevator { Altitude, Pace }
import ./events { Entry }
import ./journey { Frame }
import ./library
import ./performance { Performance, Program, Replay }
import ./ride
import ./score { Band }
import ./speaker { Speaker }
import ./studio
import ./timing
import ./tones
import ./trip { Trip }

const start_altitude = 40
const frames_kept = 200
const entries_kept = 3

pub type Transport = unstarted | playing | paused

pub var transport = Transport.unstarted
pub var program = Program.driving
pub var car = elevator.parked_at(start_altitude)

var performance = Performance(studio.score, start_altitude)

pub live journey = @performance.journey
pub live cued = @performance.cued

// Only the latest frames and entries are kept, since a journey can go on for hours.
pub var recent_frames: List<Frame> = [@journey.frame]
pub var log = List<Entry>()

var recorded_frames = List<Frame>()

// The key that's driving the car, until it's let go or the car is sent somewhere else.
var held_key: Text? = none

// This is the speaker's clock, which counts every tick that has been played.
var ticks = 0

pub live is_playing = @transport == :playing
pub live is_recording = @program is :recording or @cued is some(:recording)
pub live target = elevator.band_at(@car.altitude)
pub live place = @journey.music.place

pub fn play() {
  if @transport == :unstarted { cue(:driving) }
  @transport = :playing
}

pub fn pause() { @transport = :paused }

pub fn play_or_pause() {
  if @is_playing { pause() } else { play() }
}

// The first touch of the elevator starts the music, but a pause is respected.
pub fn drive_to(goal: Altitude, pace: Pace) {
  if @transport == :unstarted { play() }
  if @program is :replaying(_) or @cued is some(:replaying(_)) { end_program() }
  @held_key = none
  @car.goal = goal
  @car.pace = pace
}

pub fn call_to(band: Band) { drive_to(elevator.middle_of(band), :cruise) }

pub fn hold_key(key: Str, goal: Altitude) {
  drive_to(goal, :cruise)
  @held_key = key
}

pub fn release_key(key: Str) {
  if @held_key == key { let_go() }
}

pub fn let_go() {
  if @held_key.take() is not none { @car.goal = @car.altitude }
}

pub fn record_or_stop() {
  if @is_recording { end_program() } else { cue(:recording) }
}

pub fn replay_of(saved: Trip) -> Replay {
  Replay { id: saved.id, name: saved.name, altitudes: saved.altitudes }
}

pub fn replay(wanted: Replay) { cue(:replaying(wanted)) }

// The music goes on, and the elevator is free again.
pub fn end_program() {
  if @program is :recording { library.keep(@recorded_frames) }
  @program = :driving
  @performance.cancel_cue()
}

fn cue(next: Program) {
  end_program()
  if @performance.cue(next, studio.score, @car.altitude, @is_playing) { take_up(next) }
  @transport = :playing
}

// Brings the rest of the page into line with a program that has just begun.
fn take_up(next: Program) {
  if next is :replaying(_) { @car = elevator.parked_at(@journey.frame.altitude) }
  @program = next
  @recent_frames = [@journey.frame]
  @recorded_frames = [@journey.frame]
  @log = []
  sound_beat()
}

// This uses timers and not frames, so that the music goes on in a hidden tab.
task keep_time {
  run while @is_playing or @car.is_moving()

  var due = Clock.monotonic()
  loop {
    due = due + timing.tick_length
    await sleep(max(due - Clock.monotonic(), 0ms))
    due = due + timing.time_lost(Clock.monotonic() - due)
    @car.tick()
    if @is_playing { tick() }
  }
}

fn tick() {
  before = @journey.frame
  if @program is :replaying(replayed) { follow(replayed, before.tick + 1) }
  @ticks += 1
  if @performance.tick(studio.score, @car.altitude) is some(begun) { return take_up(begun) }
  if @journey.frame.onset != :nothing { sound_beat() }
  remember(before, @journey.frame)
}

fn follow(replayed: Replay, tick: Int) {
  altitude = replayed.altitudes.get(tick) else return end_program()
  @car = elevator.parked_at(altitude)
}

fn remember(before: Frame, frame: Frame) {
  push_latest(edit @recent_frames, frame, frames_kept)
  for entry in events.entries_between(before, frame) { push_latest(edit @log, entry, entries_kept) }
  if @program is :recording {
    @recorded_frames.push(frame)
    if frame.tick == trip.max_ticks { end_program() }
  }
}

fn push_latest<T>(edit items: List<T>, take item: T, kept: Size) {
  items.push(item)
  items.remove_range(0, max(items.size - kept, 0))
}

// A beat seldom falls right on a tick, so it's dated back to when it really began.
fn sound_beat() {
  tempo = studio.score.tempo
  began = ride.ticks_in_seconds(@ticks) - @journey.music.fraction() * ride.beat_seconds(tempo)
  Speaker.play_beat(tones.tones_of_beat(@place.phrase(studio.score), @place.beat(), tempo), began)
}
