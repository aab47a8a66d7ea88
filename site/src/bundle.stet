// Turns the clips' sound into the files of a ZIP. They share one scale, so none can be written
// until all have been heard.
import ./stereo { Stereo }
import ./wav
import ./zip_file { ZipWriter }

// This is about half of what a file can hold, which leaves room for clips to overlap.
const clips_peak = 16_000.0

pub data Recording { file: Text, sound: Stereo }

pub type Bundle { pub zip: ZipWriter, waiting: List<Recording> = [], peak: F64 = 0.0 }

pub fn Bundle.new(local_time: Moment) -> Bundle { Bundle { zip: ZipWriter(local_time) } }

pub fn Bundle.hear(edit self, take clip: Recording) {
  @peak = max(@peak, clip.sound.peak())
  @waiting.push(clip)
}

// Returns the ZIP's bytes for the first clip that's still waiting. Every beat has a chord, so the
// clips are never silent.
pub fn Bundle.write_clip(edit self) -> List<u8> {
  require @peak > 0.0

  clip = @waiting.remove(0)
  @zip.add(clip.file, wav.encode(clip.sound, clips_peak / @peak))
}

test "the loudest sample sets the scale for all, whichever clip, channel and sign it has" {
  var bundle = Bundle(Clock.now())
  for (left, right) in [(F32(0.5), F32(0.25)), (1.0, -2.0), (0.125, 0.0)] {
    bundle.hear(Recording { file: "a.wav", sound: Stereo { left: [left], right: [right] } })
  }

  for expected in [[4000, 2000], [8000, -16_000], [1000, 0]] {
    written = bundle.write_clip()
    expect [4, 2].map(back => Int(i16.wrap(written.le16(written.size - back) else 1))) == expected
  }
}
