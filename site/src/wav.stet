// Writes stereo sound as a 16-bit WAV file.
import ./stereo { Stereo, sample_rate }

const header_size = 44
const bytes_per_frame = 4

// Each sample is multiplied by `gain`, and a file can hold up to 32,767.
pub fn encode(sound: Stereo, gain: F64) -> List<u8> {
  require sound.left.size == sound.right.size

  size = u32(sound.left.size * bytes_per_frame)
  var file = List<u8>()
  file.extend("RIFF")
  file.put_le32(header_size - 8 + size)
  file.extend("WAVEfmt ")
  file.put_le32(16)  // The size of the format's fields.
  file.put_le16(1)   // Plain samples, with no compression.
  file.put_le16(2)   // Channels.
  file.put_le32(sample_rate)
  file.put_le32(sample_rate * bytes_per_frame)
  file.put_le16(bytes_per_frame)
  file.put_le16(16)  // Bits in a sample.
  file.extend("data")
  file.put_le32(size)

  for i in 0..sound.left.size {
    file.put_le16(sample_bits(sound.left[i], gain))
    file.put_le16(sample_bits(sound.right[i], gain))
  }

  file
}

fn sample_bits(sample: F32, gain: F64) -> u16 {
  u16.wrap((F64(sample) * gain).round().to_int_clamped(-32_768, 32_767))
}

test "a file has its header, and then the two channels in turn" {
  file = encode(Stereo { left: [0.5, 0.0], right: [-0.25, 0.1] }, 60_000.0)
  expect file.size == 52 and file.starts_with("RIFF") and file.le32(4) == 44 and file.le32(40) == 8
  expect [44, 46, 48, 50].map(at => file.le16(at) else 1) == [30_000, 50_536, 0, 6000]
}
