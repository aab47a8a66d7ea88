// Downloads a trip's music as a WAV file.
import widgets/toasts
import ./journey
import ./library
import ./mixdown
import ./stereo { Stereo }
import ./studio
import ./wav

// A trip's file is played alone, so it can be nearly as loud as a file allows.
const trip_peak = 30_000.0

pub action download(id: Int) {
  skip if running for id

  saved = library.trips.first_where(one => one.id == id) else return
  score = studio.score
  sound = await mixdown.render(score, journey.places_played(score, saved.altitudes)) catch _ {
    toasts.show("This browser couldn't render the sound.", kind: :error)
    return
  }

  Files.download(Files.from_bytes("{saved.name}.wav", "audio/wav", wav_at_trip_peak(sound)))
}

fn wav_at_trip_peak(sound: Stereo) -> List<u8> {
  wav.encode(sound, trip_peak / max(sound.peak(), 0.001))
}

test "a trip's loudest sample is 30,000" {
  file = wav_at_trip_peak(Stereo { left: [0.5, 0.0], right: [-0.25, 0.1] })
  expect [44, 46, 48, 50].map(at => file.le16(at) else 1) == [30_000, 50_536, 0, 6000]
}
