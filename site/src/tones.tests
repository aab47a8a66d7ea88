import ./starter { starter_score }

expect [57, 60, 69].map(pitch => hertz(pitch).to_fixed(1)) == ["220.0", "261.6", "440.0"]

test "a beat sounds its chord, and each note at its step" {
  expect tones_of_beat(starter_score.ground.phrase, 5, 120) == [
    Tone { delay: 0.0, timbre: :pad(57, 0.5) },
    Tone { delay: 0.0, timbre: :pad(60, 0.5) },
    Tone { delay: 0.0, timbre: :pad(52, 0.5) },
    Tone { delay: 0.0, timbre: :lead(:kalimba, 69) },
    Tone { delay: 0.25, timbre: :bass(52) },
    Tone { delay: 0.0, timbre: :drum(:hat) },
  ]
}
