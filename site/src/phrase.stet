// A phrase is a few bars of music. Loops and links are both written as one.
import json { Json }

pub const max_beats = 16
pub const beats_per_bar = 4
pub const steps_per_beat = 2
pub const max_bars = max_beats / beats_per_bar

pub type Length = Int where 1 <= it <= max_beats

// Beats and steps count from 0 in the code, and from 1 on the page.
pub type Beat = Int where 0 <= it < max_beats
pub type Step = Int where 0 <= it < max_beats * steps_per_beat

// The pitches and chords all come from one key, so any two phrases can follow each other.
pub table Pitch | label: Str | midi: Int {
  b5            | "B5"       | 83
  a5            | "A5"       | 81
  g5            | "G5"       | 79
  f5            | "F5"       | 77
  e5            | "E5"       | 76
  d5            | "D5"       | 74
  c5            | "C5"       | 72
  b4            | "B4"       | 71
  a4            | "A4"       | 69
  g4            | "G4"       | 67
  f4            | "F4"       | 65
  e4            | "E4"       | 64
}

// The root is a MIDI note in the bass, and the third is in semitones above it.
pub table Chord | label: Str | root: Int | third: Int {
  c_major       | "C"        | 48        | 4
  d_minor       | "Dm"       | 50        | 3
  e_minor       | "Em"       | 40        | 3
  f_major       | "F"        | 41        | 4
  g_major       | "G"        | 43        | 4
  a_minor       | "Am"       | 45        | 3
}

// The bass follows the chord, so its notes are in semitones above the root.
pub table Bass | label: Str | interval: Int {
  octave       | "Octave"   | 12
  fifth        | "Fifth"    | 7
  root         | "Root"     | 0
}

pub table Drum | label: Str {
  hat          | "Hat"
  snare        | "Snare"
  kick         | "Kick"
}

pub table Voice | label: Str {
  kalimba       | "Kalimba"
  brass         | "Brass"
  bell          | "Bell"
  flute         | "Flute"
}

// Every pitch of the melody and every note of a chord is in C major.
claim every pitch: Pitch { is_in_key(pitch.midi) }

claim every chord: Chord {
  every interval in chord.intervals() { is_in_key(chord.root + interval) }
}

spec fn is_in_key(midi: Int) -> Bool { midi % 12 is 0 | 2 | 4 | 5 | 7 | 9 | 11 }

pub type Sound = melody(Pitch) | bass(Bass) | drum(Drum)

pub data Note { step: Step, sound: Sound }

// Notes past the end are kept, so that shortening a phrase by mistake loses nothing.
pub data Phrase { beats: Length, voice: Voice, chords: [Chord; max_bars], notes: List<Note> = [] }

pub Phrase is Json

pub fn Chord.intervals(self) -> List<Int> { [0, @third, 7] }

pub fn Chord.has_pitch(self, pitch: Pitch) -> Bool { @intervals().has((pitch.midi - @root) % 12) }

pub fn Phrase.bars(self) -> Int { @beats.ceil_div(beats_per_bar) }

pub fn Phrase.chord_at(self, beat: Beat) -> Chord { @chords[beat / beats_per_bar] }

pub fn Phrase.notes_in(self, beat: Beat) -> List<Note> {
  @notes.filter(note => note.step / steps_per_beat == beat)
}

pub fn Phrase.set_note(edit self, note: Note, is_on: Bool) {
  if not is_on {
    @notes.retain(other => other != note)
  } else if not @notes.has(note) {
    @notes.push(note)
  }
}
