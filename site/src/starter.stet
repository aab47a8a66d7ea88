// The score that a first visit opens with.
import ./phrase { Bass, Chord, Drum, Note, Phrase, Pitch, Sound, Voice }
import ./score { Link, Loop, Score }

pub const starter_score = Score {
  tempo: 112,
  ground: Loop { phrase: ground(), exits: [3, 7, 15] },
  storm: Loop { phrase: storm(), exits: [3, 7] },
  orbit: Loop { phrase: orbit(), exits: [7, 15] },
  links: [
    Link { id: 1, name: "Lift-off", from: :ground, to: :storm, phrase: lift_off() },
    Link { id: 2, name: "Thunderclap", from: :ground, to: :storm, only_exit: 7, phrase: clap() },
    Link { id: 3, name: "Slingshot", from: :ground, to: :orbit, only_exit: 15, phrase: sling() },
    Link { id: 4, name: "Cloudbreak", from: :storm, to: :orbit, phrase: cloudbreak() },
    Link { id: 5, name: "Touchdown", from: :storm, to: :ground, phrase: touchdown() },
    Link { id: 6, name: "Re-entry", from: :orbit, to: :storm, phrase: reentry() },
  ],
}

fn ground() -> Phrase {
  write(
    :kalimba,
    [:c_major, :a_minor, :f_major, :g_major],
    [
      "e4 g4 c5 . g4 . e5 .  c5 . a4 . e4 a4 c5 .  f4 a4 c5 . f5 . e5 c5  d5 . b4 . g4 a4 b4 .",
      "root . . fifth . . root .",
      "kick . hat . . kick hat .",
    ],
  )
}

fn storm() -> Phrase {
  write(
    :brass,
    [:a_minor, :f_major],
    [
      "a4 a4 e5 a4 . d5 c5 b4  a4 a4 f5 a4 . e5 c5 d5",
      "root root octave root root octave root fifth",
      "kick . snare kick . kick snare .",
      "hat",
    ],
  )
}

fn orbit() -> Phrase {
  write(
    :bell,
    [:f_major, :c_major, :a_minor, :g_major],
    [
      "a5 . . e5 . . c5 .  g5 . . . e5 . . .  b5 . . a5 . . e5 .  d5 . . . g5 . . .",
      "root . . . . . . .",
    ],
  )
}

fn lift_off() -> Phrase {
  write(
    :brass,
    [:e_minor],
    [
      "e4 g4 a4 b4 c5 d5 e5 g5",
      "root . root . root root fifth octave",
      "kick . kick . snare snare snare snare",
    ],
  )
}

fn clap() -> Phrase {
  write(:brass, [:g_major], ["g5 d5 b4 g4", "octave . root root", "kick . kick .", "snare"])
}

fn sling() -> Phrase {
  write(
    :flute,
    [:a_minor, :g_major],
    [
      "e4 a4 c5 e5 a4 c5 e5 a5  b4 d5 g5 b5 . . g5 .",
      "root root root root root root fifth octave  root . . . . . . .",
      "kick hat kick hat kick snare snare snare  kick . . . hat . . .",
    ],
  )
}

fn cloudbreak() -> Phrase {
  write(
    :bell,
    [:g_major],
    ["g4 b4 d5 g5 b5 . . .", "root . . . . . . .", "kick hat hat hat . . . ."],
  )
}

fn touchdown() -> Phrase {
  write(
    :kalimba,
    [:g_major],
    ["g5 f5 d5 b4 g4 . f4 .", "octave . . fifth . . root .", "snare . hat . hat . . ."],
  )
}

fn reentry() -> Phrase {
  write(
    :flute,
    [:e_minor],
    [
      "b5 g5 e5 d5 b4 g4 e4 g4",
      "root . . . root . root root",
      ". hat hat hat kick snare kick snare",
    ],
  )
}

// Each part has a word for each step, with a dot for a rest. The first part sets the length, and
// the others repeat to fill it.
fn write(voice: Voice, chords: [Chord], parts: [Str]) -> Phrase {
  steps = parts[0].words().list().size
  var notes = List<Note>()
  for part in parts {
    words = part.words().list()
    for step in 0..steps {
      word = words[step % words.size]
      if word != "." { notes.push(Note { step, sound: sound_named(word) }) }
    }
  }

  var bars = [chords[0]; phrase.max_bars]
  for bar, chord in chords { bars[bar] = chord }
  Phrase { beats: steps / phrase.steps_per_beat, voice, chords: bars, notes }
}

fn sound_named(word: Str) -> Sound {
  if Pitch.from_name(word) is some(pitch) { return :melody(pitch) }
  if Bass.from_name(word) is some(bass) { return :bass(bass) }
  :drum(Drum.from_name(word) else panic("the starter score names only real sounds"))
}
