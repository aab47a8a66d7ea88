// Sound that has been rendered for a file.
pub const sample_rate = 44_100

pub data Stereo { left: List<F32>, right: List<F32> }

// How far the loudest sample of either channel is from silence.
pub fn Stereo.peak(self) -> F64 { max(peak_of(@left), peak_of(@right)) }

fn peak_of(samples: [F32]) -> F64 {
  var loudest = 0.0
  for sample in samples { loudest = max(loudest, F64(sample).abs()) }
  loudest
}
