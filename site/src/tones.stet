// Turns what's written in a phrase into the tones that are heard.
import ./phrase { Beat, Chord, Drum, Phrase, Sound, Voice }
import ./ride

// Pitches are MIDI notes. A pad is the soft chord behind everything else.
pub type Timbre =
  | lead(Voice, pitch: Int)
  | bass(pitch: Int)
  | drum(Drum)
  | pad(pitch: Int, seconds: F64)

// The delay is in seconds from the start of the beat.
pub data Tone { delay: F64, timbre: Timbre }

// The pad's notes are folded into the octave above this E, so that it moves little between chords.
const lowest_pad_pitch = 52

// No note is held into the next beat, so music can leave a loop after any of them.
pub fn tones_of_beat(written: Phrase, beat: Beat, tempo: Int) -> List<Tone> {
  seconds = ride.beat_seconds(tempo)
  chord = written.chord_at(beat)
  pad = chord.intervals().map(interval => Tone {
    delay: 0.0,
    timbre: :pad(
      lowest_pad_pitch + (chord.root + interval - lowest_pad_pitch).floor_mod(12),
      seconds,
    ),
  })

  pad + written.notes_in(beat).map(note => Tone {
    delay: seconds * F64(note.step % phrase.steps_per_beat) / F64(phrase.steps_per_beat),
    timbre: timbre_of(note.sound, written.voice, chord),
  })
}

pub fn timbre_of(sound: Sound, voice: Voice, chord: Chord) -> Timbre {
  match sound {
    :melody(pitch) => :lead(voice, pitch.midi)
    :bass(bass) => :bass(chord.root + bass.interval)
    :drum(drum) => :drum(drum)
  }
}

pub fn hertz(pitch: Int) -> F64 { 440.0 * 2.0.pow(F64(pitch - 69) / 12.0) }
