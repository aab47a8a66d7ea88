// Makes each tone out of oscillators and noise. The same synth plays aloud and renders files.
import browser
import random
import ./phrase { Drum, Voice }
import ./tones { Tone, hertz }

const echo_seconds = 2.2

// Whatever is connected to `wet` is heard in the room as well. `origin` is how many seconds of the
// music came before this context's time zero, when a file is rendered in pieces.
pub type Synth {
  context: BaseAudioContext,
  origin: F64,
  dry: GainNode,
  wet: GainNode,
  noise: AudioBuffer,
}

// A sound rises to `peak` in `attack` seconds, and then dies away over `decay` more.
data Shape { peak: F64, attack: F64 = 0.004, decay: F64 }

pub fn Synth.new(context: BaseAudioContext, output: AudioNode, origin: F64 = 0.0) -> Synth {
  dry = GainNode(context)
  wet = GainNode(context)
  room = ConvolverNode(context, buffer: noise_buffer(context, echo_seconds, fade: 3.0))
  wet.connect(dry)
  wet.connect(room)
  room.connect(GainNode(context, gain: 0.5)).connect(dry)
  dry.connect(output)
  Synth { context, origin, dry, wet, noise: noise_buffer(context, 0.3, fade: 0.0) }
}

pub fn Synth.play(self, tones: [Tone], start: F64) {
  for tone in tones {
    at = start + tone.delay
    match tone.timbre {
      :lead(voice, pitch) => @lead(voice, hertz(pitch), at)
      :bass(pitch) => @bass(hertz(pitch), at)
      :drum(drum) => @drum(drum, at)
      :pad(pitch, seconds) => for detune in [0.998, 1.002] {
        @pad(hertz(pitch) * detune, at, seconds)
      }
    }
  }
}

fn Synth.lead(self, voice: Voice, frequency: F64, at: F64) {
  match voice {
    :kalimba => {
      @strike(:sine, frequency, at, Shape { peak: 0.24, decay: 1.2 }).connect(@wet)
      @strike(:sine, frequency * 4.0, at, Shape { peak: 0.06, decay: 0.14 }).connect(@wet)
    }
    :bell => {
      @strike(:sine, frequency, at, Shape { peak: 0.17, decay: 3.0 }).connect(@wet)
      @strike(:sine, frequency * 2.003, at, Shape { peak: 0.06, decay: 2.0 }).connect(@wet)
      @strike(:sine, frequency * 5.04, at, Shape { peak: 0.02, decay: 0.7 }).connect(@wet)
    }
    :flute => @strike(:triangle, frequency, at, Shape { peak: 0.24, attack: 0.06, decay: 0.9 })
      .connect(@wet)
    :brass => {
      filter = @closing_filter(frequency * 7.0, frequency * 1.5, at)
      for detune in [0.996, 1.004] {
        @strike(:sawtooth, frequency * detune, at, Shape { peak: 0.13, attack: 0.015, decay: 0.7 })
          .connect(filter)
      }

      filter.connect(@wet)
    }
  }
}

// The sawtooth lets a small speaker suggest a note that it can't play.
fn Synth.bass(self, frequency: F64, at: F64) {
  @strike(:sine, frequency, at, Shape { peak: 0.24, attack: 0.01, decay: 1.1 }).connect(@dry)
  growl = @strike(:sawtooth, frequency, at, Shape { peak: 0.1, attack: 0.01, decay: 0.7 })
  growl.connect(@closing_filter(1100.0, 250.0, at)).connect(@dry)
}

fn Synth.drum(self, drum: Drum, at: F64) {
  match drum {
    :kick => {
      thump = OscillatorNode(@context)
      thump.frequency.set_value_at_time(150.0, at)
      thump.frequency.exponential_ramp_to_value_at_time(46.0, at + 0.1)
      @shaped(thump, at, Shape { peak: 0.4, decay: 0.4 }).connect(@dry)
    }
    :snare => {
      @hiss(1500.0, at, Shape { peak: 0.17, decay: 0.25 }).connect(@wet)
      @strike(:triangle, 190.0, at, Shape { peak: 0.14, decay: 0.14 }).connect(@dry)
    }
    :hat => @hiss(7500.0, at, Shape { peak: 0.08, attack: 0.001, decay: 0.08 }).connect(@dry)
  }
}

// Each beat's pad fades into the next. Both start a whole number of cycles after the music did, so
// they are in phase, and a chord that's held sounds unbroken.
fn Synth.pad(self, frequency: F64, at: F64, seconds: F64) {
  (level, fade) = (0.022, 0.15)
  volume = GainNode(@context, gain: 0.0)
  volume.gain.set_value_at_time(0.0, at)
  volume.gain.linear_ramp_to_value_at_time(level, at + fade)
  volume.gain.set_value_at_time(level, at + seconds)
  volume.gain.linear_ramp_to_value_at_time(0.0, at + seconds + fade)
  source = OscillatorNode(@context, frequency: frequency, type: :triangle)
  source.connect(volume).connect(@wet)
  cycles = (@origin + at) * frequency
  source.start(at + (cycles.ceil() - cycles) / frequency)
  source.stop(at + seconds + fade)
}

fn Synth.strike(self, wave: OscillatorType, frequency: F64, at: F64, shape: Shape) -> AudioNode {
  @shaped(OscillatorNode(@context, frequency: frequency, type: wave), at, shape)
}

fn Synth.hiss(self, lowest: F64, at: F64, shape: Shape) -> AudioNode {
  filter = BiquadFilterNode(@context, type: :highpass, frequency: lowest)
  @shaped(AudioBufferSourceNode(@context, buffer: @noise), at, shape).connect(filter)
}

fn Synth.shaped(self, source: AudioScheduledSourceNode, at: F64, shape: Shape) -> AudioNode {
  end = at + shape.attack + shape.decay
  volume = GainNode(@context, gain: 0.0)
  volume.gain.set_value_at_time(0.0, at)
  volume.gain.linear_ramp_to_value_at_time(shape.peak, at + shape.attack)
  volume.gain.exponential_ramp_to_value_at_time(0.0005, end)
  source.start(at)
  source.stop(end)
  source.connect(volume)
}

fn Synth.closing_filter(self, open: F64, closed: F64, at: F64) -> AudioNode {
  filter = BiquadFilterNode(@context, type: :lowpass)
  filter.frequency.set_value_at_time(open, at)
  filter.frequency.exponential_ramp_to_value_at_time(closed, at + 0.3)
  filter
}

// Noise that fades is a fair imitation of a room's echo.
fn noise_buffer(context: BaseAudioContext, seconds: F64, fade: F64 = 0.0) -> AudioBuffer {
  size = (seconds * context.sample_rate).to_int_clamped(1, 1_000_000)
  buffer = context.create_buffer(2, size, context.sample_rate)
  var rng = random.new(1)
  for channel in 0..2 {
    samples = List.filled_by(
      size,
      i => F32((rng.float() * 2.0 - 1.0) * (1.0 - F64(i) / F64(size)).pow(fade)),
    )
    buffer.copy_to_channel(samples, channel)
  }

  buffer
}
