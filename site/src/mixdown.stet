// Renders music for a file, much faster than it would play.
import browser
import ./place { Place }
import ./ride
import ./score { Score }
import ./stereo { Stereo, sample_rate }
import ./synth { Synth }
import ./tones

// A browser slows down when thousands of notes are waiting, so a few beats are rendered at a time.
const beats_per_piece = 12

// This is long enough for the last bell and its echo to die away.
const tail_samples = 4 * sample_rate

// These are beats of the performance. A piece's sound begins at `start`. It's silent until `from`,
// and plays up to `to`.
data Piece { start: Int, from: Int, to: Int }

// The places are a performance's beats from `first_beat` on, and the sound begins with them.
pub fn render(score: Score, places: [Place], first_beat: Int = 0) -> Stereo {
  size = samples_in(score, places.size) + tail_samples
  var left = List.filled(size, F32(0.0)), right = List.filled(size, F32(0.0))
  for piece in pieces_between(first_beat, first_beat + places.size) {
    played = places[piece.from - first_beat..piece.to - first_beat]
    sound = await render_piece(score, piece, played)
    offset = samples_in(score, piece.start) - samples_in(score, first_beat)
    mix_in(edit left, sound.get_channel_data(0).list(), offset)
    mix_in(edit right, sound.get_channel_data(1).list(), offset)
  }

  Stereo { left, right }
}

// A kick's phase depends on where it falls in its piece, so the pieces are counted from the
// performance's start. Then a beat sounds the same whichever others are rendered with it.
fn pieces_between(from: Int, to: Int) -> List<Piece> {
  first_start = from - from % beats_per_piece
  var pieces = List<Piece>()
  for start in first_start..to by beats_per_piece {
    pieces.push(Piece { start, from: max(from, start), to: min(to, start + beats_per_piece) })
  }

  pieces
}

fn render_piece(score: Score, piece: Piece, played: [Place]) -> AudioBuffer {
  size = samples_in(score, piece.to - piece.start) + tail_samples
  context = OfflineAudioContext(2, size, sample_rate)
  origin = F64(samples_in(score, piece.start)) / F64(sample_rate)
  synth = Synth(context, context.destination, origin: origin)
  silent_beats = piece.from - piece.start
  for i, place in played {
    await give_way()
    beat = tones.tones_of_beat(place.phrase(score), place.beat(), score.tempo)
    synth.play(beat, F64(silent_beats + i) * ride.beat_seconds(score.tempo))
  }

  await context.start_rendering()
}

// Lets the live music have its turn. This isn't a sleep, since a hidden tab's timers can be slowed
// to one a minute.
fn give_way() {
  channel = MessageChannel()
  channel.port1.start()
  channel.port2.post_message(none)
  _ = await channel.port1.next_message()
  channel.port1.close()
}

// A piece's silent beats come before the mix, and rounding can leave its last sample past the end.
fn mix_in(edit mix: List<F32>, samples: [F32], offset: Int) {
  for i in max(offset, 0)..min(offset + samples.size, mix.size) { mix[i] += samples[i - offset] }
}

fn samples_in(score: Score, beats: Int) -> Int { beats * 60 * sample_rate / score.tempo }
