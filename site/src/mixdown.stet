// Renders a trip's music to a file, much faster than it would play.
import browser
import widgets/toasts
import ./journey
import ./library
import ./place { Place }
import ./ride
import ./score { Score }
import ./studio
import ./synth { Synth }
import ./tones
import ./wav

const sample_rate = 44_100

// A browser slows down when thousands of notes are waiting, so a few beats are rendered at a time.
const beats_per_piece = 12

// This is long enough for the last bell and its echo to die away.
const tail_samples = 4 * sample_rate

pub action download(id: Int) {
  skip if running for id

  saved = library.trips.first_where(one => one.id == id) else return
  score = studio.score
  bytes = await render(score, journey.places_played(score, saved.altitudes)) catch _ {
    toasts.show("This browser couldn't render the sound.", kind: :error)
    return
  }

  Files.download(Files.from_bytes("{saved.name}.wav", "audio/wav", bytes))
}

fn render(score: Score, places: [Place]) -> List<u8> {
  size = samples_in(score, places.size) + tail_samples
  var left = List.filled(size, F32(0.0)), right = List.filled(size, F32(0.0))
  for first in 0..places.size by beats_per_piece {
    start = samples_in(score, first)
    end = min(first + beats_per_piece, places.size)
    piece = await render_piece(score, places[first..end], start)
    mix_in(edit left, piece.get_channel_data(0).list(), start)
    mix_in(edit right, piece.get_channel_data(1).list(), start)
  }

  wav.encode(left, right, sample_rate)
}

// `start` is the sample of the file at which this piece begins.
fn render_piece(score: Score, places: [Place], start: Int) -> AudioBuffer {
  context = OfflineAudioContext(2, samples_in(score, places.size) + tail_samples, sample_rate)
  synth = Synth(context, context.destination, origin: F64(start) / F64(sample_rate))
  for i, place in places {
    beat = tones.tones_of_beat(place.phrase(score), place.beat(), score.tempo)
    synth.play(beat, F64(i) * ride.beat_seconds(score.tempo))
  }

  await context.start_rendering()
}

fn mix_in(edit mix: List<F32>, piece: [F32], start: Int) {
  for i, sample in piece { mix[start + i] += sample }
}

fn samples_in(score: Score, beats: Int) -> Int { beats * 60 * sample_rate / score.tempo }
