// These listen to the synth through a WAV file. At 60 beats a minute, a step is half a second.
import test_tabs
import ./listening { download_trip, excerpt, strength }
import ./phrase { Note, Phrase }
import ./score { Loop, Score, Tempo }
import ./sketches { silence }
import ./starter { starter_score }

with test_tabs

fn render(written: Phrase) -> List<u8> {
  score = Score { ..starter_score, tempo: 60, ground: Loop { phrase: written, exits: [] } }
  download_trip(score, [(:ground, written.beats * 20)]).body
}

// This counts from middle C, and not from the A that the synth does.
fn frequency_of(pitch: Int) -> F64 { 261.626 * 1.059463.pow(F64(pitch - 60)) }

// The MIDI pitches in an excerpt, loudest first.
fn pitches_in(samples: [F64]) -> List<Int> {
  List
    .filled_by(72, i => 28 + i)
    .map(pitch => (-strength(samples, frequency_of(pitch)), pitch))
    .sorted_by(found => found.0)
    .map(found => found.1)
}

// The note is the loudest thing there, and is absent until its moment. A low note takes longer to
// make out, so it's given a longer `rise`.
fn expect_note(file: [u8], pitch: Int, at: F64, rise: F64) {
  expect pitches_in(excerpt(file, at, 3.0 * rise))[0] == pitch
  before = strength(excerpt(file, at - rise, rise), frequency_of(pitch))
  expect strength(excerpt(file, at, rise), frequency_of(pitch)) > 10.0 * before
}

test "each voice has its own overtones, and plays the written pitch on the beat or off it" {
  set_time_limit(120s)
  (voice, overtones) =
    each((Voice.kalimba, [4][..]), (:bell, [2]), (:flute, [3]), (:brass, [2, 3, 4]))
  notes: List<Note> = [Note { step: 2, sound: :melody(:a5) }, Note { step: 7, sound: :melody(:a4) }]
  file = render(Phrase { ..silence(4), voice, notes })
  expect_note(file, 81, 1.0, 0.03)
  expect_note(file, 69, 3.5, 0.03)

  // This is brief, since the brass's two waves soon begin to cancel each other.
  attack = excerpt(file, 3.5, 0.04)
  expect [2, 3, 4].filter(n => strength(attack, 440.0 * F64(n)) > 0.04 * strength(attack, 440.0))
    == overtones
}

test "the bass plays the root, fifth or octave of its bar's chord, on the beat or off it" {
  set_time_limit(120s)
  notes: List<Note> = [
    Note { step: 2, sound: :bass(:root) },
    Note { step: 5, sound: :bass(:fifth) },
    Note { step: 9, sound: :bass(:root) },
    Note { step: 12, sound: :bass(:octave) },
  ]
  file = render(Phrase { ..silence(8), chords: [:e_minor, :f_major, :c_major, :c_major], notes })
  expect_note(file, 40, 1.0, 0.08)
  expect_note(file, 47, 2.5, 0.08)
  expect_note(file, 41, 4.5, 0.08)
  expect pitches_in(excerpt(file, 6.0, 0.25))[0] == 53
}

test "the pad holds each bar's chord, and then stops" {
  set_time_limit(120s)
  file = render(Phrase { ..silence(8), chords: [:c_major, :d_minor, :c_major, :c_major] })
  expect [0.0, 3.0].all(at => pitches_in(excerpt(file, at, 1.0))[..3].sorted() == [52, 55, 60])
  expect [4.0, 7.0].all(at => pitches_in(excerpt(file, at, 1.0))[..3].sorted() == [53, 57, 62])
  expect excerpt(file, 11.0, 1.0).all(sample => sample == 0.0)
}

// Noise is uneven, so each range is measured at many frequencies, this far apart.
table Range | lowest: F64 | gap: F64 | least: F64 {
  thump     | 85.0        | 1.0      | 3000.0
  rattle    | 2000.0      | 50.0     | 30.0
  sizzle    | 10_000.0    | 50.0     | 30.0
}

fn Range.is_in(self, samples: [F64]) -> Bool {
  List.filled_by(20, i => strength(samples, @lowest + F64(i) * @gap)).sum() / 20.0 > @least
}

// The ranges that are heard just after this moment, and not just before it.
fn struck_at(file: [u8], at: F64) -> List<Range> {
  (before, after) = (excerpt(file, at - 0.04, 0.04), excerpt(file, at, 0.04))
  Range.all.filter(range => range.is_in(after) and not range.is_in(before))
}

test "each drum has its own range, and is struck on the beat or off it" {
  set_time_limit(120s)
  notes: List<Note> = [
    Note { step: 1, sound: :drum(:hat) },
    Note { step: 2, sound: :drum(:hat) },
    Note { step: 3, sound: :drum(:kick) },
    Note { step: 6, sound: :drum(:kick) },
    Note { step: 8, sound: :drum(:snare) },
    Note { step: 13, sound: :drum(:snare) },
  ]
  file = render(Phrase { ..silence(8), notes })
  expect [0.5, 1.0].all(at => struck_at(file, at) == [:sizzle])
  expect [1.5, 3.0].all(at => struck_at(file, at) == [:thump])
  expect [4.0, 6.5].all(at => struck_at(file, at) == [:rattle, :sizzle])
}

// Each note of the pad is two waves, 0.4% apart, so it swells and falls at a steady rate. This is
// how far it is from its loudness one swell earlier, as a percentage of the file's loudest sample.
fn pad_jolt(file: [u8], pitch: Int, at: F64) -> Int {
  hertz = frequency_of(pitch)
  now = strength(excerpt(file, at, 0.1), hertz)
  earlier = strength(excerpt(file, at - 1.0 / (0.004 * hertz), 0.1), hertz)
  ((now - earlier).abs() / 300.0).round().to_int() else panic("it's a number")
}

fn render_held_chord(tempo: Tempo, beats: Int) -> List<u8> {
  score = Score { ..starter_score, tempo, ground: Loop { phrase: silence(4), exits: [] } }
  download_trip(score, [(:ground, beats * 1200 / tempo)]).body
}

test "a held chord goes on smoothly into a file's thirteenth beat" {
  set_time_limit(120s)
  file = render_held_chord(120, 14)
  expect [52, 55, 60].map(pitch => pad_jolt(file, pitch, 6.05)) == [0, 0, 0]
}

test "a held chord is smooth all through a file, at any tempo" {
  set_time_limit(120s)
  tempo: Tempo = each(61, 112, 179)
  file = render_held_chord(tempo, 27)

  // The echo has built up by the fourth second.
  moments = List.filled_by(26 * 600 / tempo - 40, tenth => 4.0 + F64(tenth) / 10.0)
  for pitch in [52, 55, 60] {
    expect moments.map(at => pad_jolt(file, pitch, at)).max() == 0
  }
}
