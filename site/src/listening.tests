// Helpers that have the page render a trip, and measure what's in the file.
import json
import math { tau }
import test_tabs { TestFile, becomes_true }
import ./driving { open_page }
import ./journey
import ./score { Band, Score }
import ./sketches { stays }
import ./trip

const sample_rate = 44_100.0

pub fn download_trip(score: Score, stops: [(Band, Int)]) -> TestFile {
  saved =
    trip.trip_of(1, "Hop", journey.follow(score, stays(stops))) else panic("it's a valid trip")
  tab = open_page(score: json.encode(score), trips: json.encode([saved]))
  tab.click("Trips")
  tab.click("Download Hop as sound")
  expect becomes_true(60s, () => tab.downloads().size == 1)
  tab.downloads()[0]
}

// A part of one channel, in seconds. It's faded in and out, so that one pitch doesn't smear
// over its neighbors.
pub fn excerpt(file: [u8], start: F64, length: F64, channel: Int = 0) -> List<F64> {
  first = (start * sample_rate).to_int() else panic("the start is a number")
  size = (length * sample_rate).to_int() else panic("the length is a number")
  List.filled_by(size, i => {
    bits = file.le16(44 + (first + i) * 4 + channel * 2) else panic("the file is long enough")
    F64(i16.wrap(bits)) * (1.0 - (tau * F64(i) / F64(size)).cos())
  })
}

// The height of the wave of this frequency, by Goertzel's method. A file's loudest sample is
// 30,000.
pub fn strength(samples: [F64], hertz: F64) -> F64 {
  turn = 2.0 * (tau * hertz / sample_rate).cos()
  var last = 0.0, earlier = 0.0
  for sample in samples { (last, earlier) = (sample + turn * last - earlier, last) }
  2.0 * (last * last + earlier * earlier - turn * last * earlier).abs().sqrt() / F64(samples.size)
}
