// Plays tones aloud. It's a port, so that a test can listen in.
import browser
import ./synth { Synth }
import ./timing
import ./tones { Tone }

pub port Speaker {
  // `time` is when the beat begins, in seconds on a clock of the caller's. Beats are heard just as
  // far apart as their times, even though the calls come unevenly.
  play_beat(tones: List<Tone>, time: F64)
  play_now(tones: List<Tone>)
  set_volume(level: F64)
}

data Output { context: AudioContext, volume: GainNode, synth: Synth }

var output: Output? = none
var loudness = 1.0
var is_beat_waiting = false

// This turns the caller's times into the audio clock's.
var offset = 0.0

pub data BrowserSpeaker {}

pub BrowserSpeaker is Speaker {
  fn play_beat(self, tones: List<Tone>, time: F64) { schedule(tones, time) }

  fn play_now(self, tones: List<Tone>) {
    open = wake() else return
    open.synth.play(tones, open.context.current_time + 0.02)
  }

  fn set_volume(self, level: F64) { turn_to(level) }
}

fn schedule(tones: [Tone], time: F64) {
  open = wake() else return

  // The audio clock stands still until the browser allows sound. If more than one beat waited for
  // that, they would all be heard at once.
  is_held = open.context.state != :running
  if is_held and @is_beat_waiting { return }
  @is_beat_waiting = is_held
  @offset = timing.offset_for(@offset, time, open.context.current_time)
  open.synth.play(tones, time + @offset)
}

fn turn_to(level: F64) {
  @loudness = level
  open = @output else return
  open.volume.gain.set_target_at_time(level, open.context.current_time, 0.02)
}

// A browser allows sound only after a click or a key press, so the output is made for the first
// note.
fn wake() -> Output? {
  if @output is none and window.supports("AudioContext") { @output = open_output(@loudness) }
  open = try @output
  if open.context.state != :running { resume(open.context) }
  open
}

action resume(context: AudioContext) {
  overlap if running

  await context.resume() catch _ {}  // The next beat tries again.
}

// The compressor keeps a crowded beat from clipping.
fn open_output(level: F64) -> Output {
  context = AudioContext()
  limiter = DynamicsCompressorNode(context, threshold: -6.0, knee: 4.0, ratio: 16.0)
  volume = GainNode(context, gain: level)
  limiter.connect(volume).connect(context.destination)
  Output { context, volume, synth: Synth(context, limiter) }
}
