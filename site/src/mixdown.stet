// Renders music for a file, much faster than it would play.
import browser
import ./place { Place }
import ./ride
import ./score { Score }
import ./stereo { Stereo, sample_rate }
import ./synth { Synth }
import ./tones

// A browser slows down when thousands of notes are waiting, so a few beats are rendered at a time.
const beats_per_piece = 12

// This is long enough for the last bell and its echo to die away.
const tail_samples = 4 * sample_rate

// The places are a performance's beats from `first` on, and the sound begins with them. A kick's
// phase depends on where it falls in its piece, so the pieces are counted from the performance's
// start. Then a beat sounds the same whichever others are rendered with it.
pub fn render(score: Score, places: [Place], first: Int = 0) -> Stereo {
  size = samples_in(score, places.size) + tail_samples
  var left = List.filled(size, F32(0.0)), right = List.filled(size, F32(0.0))
  var done = 0
  while done < places.size {
    rests = (first + done) % beats_per_piece
    start = samples_in(score, first + done - rests)
    end = min(done + beats_per_piece - rests, places.size)
    piece = await render_piece(score, places[done..end], start, rests)
    mix_in(edit left, piece.get_channel_data(0).list(), start - samples_in(score, first))
    mix_in(edit right, piece.get_channel_data(1).list(), start - samples_in(score, first))
    done = end
  }

  Stereo { left, right }
}

// The piece begins at sample `start` of the performance, with `rests` silent beats.
fn render_piece(score: Score, places: [Place], start: Int, rests: Int) -> AudioBuffer {
  size = samples_in(score, rests + places.size) + tail_samples
  context = OfflineAudioContext(2, size, sample_rate)
  synth = Synth(context, context.destination, origin: F64(start) / F64(sample_rate))
  for i, place in places {
    await give_way()
    beat = tones.tones_of_beat(place.phrase(score), place.beat(), score.tempo)
    synth.play(beat, F64(rests + i) * ride.beat_seconds(score.tempo))
  }

  await context.start_rendering()
}

// Lets the live music have its turn. This isn't a sleep, since a hidden tab's timers can be slowed
// to one a minute.
fn give_way() {
  channel = MessageChannel()
  channel.port1.start()
  channel.port2.post_message(none)
  _ = await channel.port1.next_message()
  channel.port1.close()
}

// A piece's rests come before the mix, and rounding can leave its last sample past the end.
fn mix_in(edit mix: List<F32>, piece: [F32], start: Int) {
  for i in max(start, 0)..min(start + piece.size, mix.size) { mix[i] += piece[i - start] }
}

fn samples_in(score: Score, beats: Int) -> Int { beats * 60 * sample_rate / score.tempo }
