import ./starter { starter_score }

expect Pitch.all.filter(pitch => Chord.a_minor.has_pitch(pitch)) == [:a5, :e5, :c5, :a4, :e4]
expect Pitch.all.filter(pitch => Chord.g_major.has_pitch(pitch)) == [:b5, :g5, :d5, :b4, :g4]

test "a beat has the notes of its two steps, and the chord of its bar" {
  orbit = starter_score.orbit.phrase
  expect orbit.notes_in(1) == [Note { step: 3, sound: :melody(:e5) }]
  expect orbit.chord_at(3) == :f_major and orbit.chord_at(4) == :c_major
}

test "setting a note twice leaves one, and clearing it leaves the rest" {
  var phrase = starter_score.orbit.phrase
  note = Note { step: 1, sound: :drum(:kick) }
  phrase.set_note(note, true)
  phrase.set_note(note, true)
  expect phrase.notes == starter_score.orbit.phrase.notes + [note]
  phrase.set_note(note, false)
  expect phrase == starter_score.orbit.phrase
}

// A letter's semitones above C. MIDI's C4 is 60.
fn semitones_of(label: Str) -> Int {
  "C.D.EF.G.A.B".bytes.find(label[0]) else panic("it's a note")
}

test "each pitch and chord is the one that its label names" {
  for pitch in Pitch.all {
    octave = pitch.label[1..].to_int() else panic("the label ends with an octave")
    expect pitch.midi == 12 * (octave + 1) + semitones_of(pitch.label)
  }

  for chord in Chord.all {
    expect chord.root % 12 == semitones_of(chord.label)
    expect chord.intervals() == if chord.label.ends_with("m") { [0, 3, 7] } else { [0, 4, 7] }
  }
}
