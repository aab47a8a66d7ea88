import ./starter { starter_score }

expect Pitch.all.filter(pitch => Chord.a_minor.has_pitch(pitch)) == [:a5, :e5, :c5, :a4, :e4]
expect Pitch.all.filter(pitch => Chord.g_major.has_pitch(pitch)) == [:b5, :g5, :d5, :b4, :g4]

test "a beat has the notes of its two steps, and the chord of its bar" {
  orbit = starter_score.orbit.phrase
  expect orbit.notes_in(1) == [Note { step: 3, sound: :melody(:e5) }]
  expect orbit.chord_at(3) == :f_major and orbit.chord_at(4) == :c_major
}

test "setting a note twice leaves one, and clearing it leaves the rest" {
  var phrase = starter_score.orbit.phrase
  note = Note { step: 1, sound: :drum(:kick) }
  phrase.set_note(note, true)
  phrase.set_note(note, true)
  expect phrase.notes == starter_score.orbit.phrase.notes + [note]
  phrase.set_note(note, false)
  expect phrase == starter_score.orbit.phrase
}
