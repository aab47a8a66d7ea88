import ./score { Tempo }
import ./starter { starter_score }

expect [57, 60, 69].map(pitch => hertz(pitch).to_fixed(1)) == ["220.0", "261.6", "440.0"]

test "a beat sounds its chord, and each note at its step" {
  expect tones_of_beat(starter_score.ground.phrase, 5, 120) == [
    Tone { delay: 0.0, timbre: :pad(57, 0.5) },
    Tone { delay: 0.0, timbre: :pad(60, 0.5) },
    Tone { delay: 0.0, timbre: :pad(52, 0.5) },
    Tone { delay: 0.0, timbre: :lead(:kalimba, 69) },
    Tone { delay: 0.25, timbre: :bass(52) },
    Tone { delay: 0.0, timbre: :drum(:hat) },
  ]
}

test "each note of a phrase is heard once, at its step, and none from past its end" (
  written: Phrase,
  tempo: Tempo,
) {
  // Each is a step, and the sound there.
  var heard = List<(F64, Timbre)>(), wanted = List<(F64, Timbre)>()
  for beat in 0..written.beats {
    for tone in tones_of_beat(written, beat, tempo).sorted_by(tone => tone.delay > 0.0) {
      step = F64(2 * beat) + tone.delay * F64(tempo) / 30.0
      if tone.timbre is not :pad(_, _) {
        heard.push(((step * 1000.0).round() / 1000.0, tone.timbre))
      }
    }
  }

  for note in written.notes.sorted_by(note => note.step) {
    timbre: Timbre = match note.sound {
      :melody(pitch) => :lead(written.voice, pitch.midi)
      :bass(bass) => :bass(written.chords[note.step / 8].root + bass.interval)
      :drum(drum) => :drum(drum)
    }

    if note.step < 2 * written.beats { wanted.push((F64(note.step), timbre)) }
  }

  expect heard == wanted
}
