// The grid on which a phrase's notes, chords and exits are written.
import ./edits { Part }
import ./phrase { Bass, Chord, Drum, Note, Phrase, Pitch, Sound, beats_per_bar, steps_per_beat }
import ./player
import ./score { Band }
import ./speaker { Speaker }
import ./studio
import ./tones { Tone }

const rows: List<Sound> = Pitch.all.map(pitch => Sound.melody(pitch))
  + Bass.all.map(bass => Sound.bass(bass))
  + Drum.all.map(drum => Sound.drum(drum))

fn label_of(sound: Sound) -> Str {
  match sound {
    :melody(pitch) => pitch.label
    :bass(bass) => bass.label
    :drum(drum) => drum.label
  }
}

fn name_of(note: Note) -> Text {
  half = if note.step % steps_per_beat == 0 { "" } else { "½" }
  "{label_of(note.sound)} on beat {note.step / steps_per_beat + 1}{half}"
}

// `playhead` is the beat that's sounding, if it's in this phrase.
pub view Roll(part: Part, written: Phrase, playhead: Int?) {
  <div class="scroller">
    <div class="roll" style.--beats={written.beats}>
      if part is :band_loop(band) {
        <ExitLane band={band}/>
      } else {
        <BeatLane beats={written.beats}/>
      }
      <ChordLane part={part} written={written}/>
      <Notes part={part} written={written}/>
      <div class="lane overlay" aria-hidden="true">
        for beat in 0..written.beats {
          <div
            class.playhead={playhead == beat}
            class.exit-line={part is :band_loop(band) and studio.score.loop_of(band).has_exit(beat)}
          ></div>
        }
      </div>
    </div>
  </div>
}

view ExitLane(band: Band) {
  live band_loop = studio.score.loop_of(band)

  <div class="lane">
    <span class="label">"Exits"</span>
    for beat in 0..@band_loop.phrase.beats {
      <button
        class="plain beat exit"
        aria-label="Exit after beat {beat + 1}"
        aria-pressed={@band_loop.has_exit(beat)}
        on.click={studio.change(score => edits.toggle_exit(edit score, band, beat))}
      >
        {beat + 1}
      </button>
    }
  </div>
}

view BeatLane(beats: Int) {
  <div class="lane">
    <span class="label">"Beat"</span>
    for beat in 0..beats { <span class="beat">{beat + 1}</span> }
  </div>
}

view ChordLane(part: Part, written: Phrase) {
  <div class="lane">
    <span class="label">"Chord"</span>
    for bar in 0..written.bars() {
      <select
        aria-label="Chord in bar {bar + 1}"
        style.--span={min(beats_per_bar, written.beats - bar * beats_per_bar) * steps_per_beat}
        value={written.chords[bar]}
        on.change={studio.change_phrase(part, it => it.chords[bar] = value)}
      >
        for chord in Chord.all { <option value={chord.name}>{chord.label}</option> }
      </select>
    }
  </div>
}

view Notes(part: Part, written: Phrase) {
  // While the mouse is down, this says whether it's drawing notes or rubbing them out.
  var stroke: Bool? = none

  // A finger has to be free to scroll, so it sets a note only by a tap.
  var is_tap = false

  // Only this cell is a stop for the Tab key, and the arrows move it.
  var cursor = (0, 0)

  live steps = written.beats * steps_per_beat
  live notes = Set.of(written.notes)

  task end_stroke {
    run while @stroke is not none

    await Window.wait_for(["pointerup", "pointercancel", "blur"])
    @stroke = none
  }

  fn paint(note: Note, is_on: Bool) {
    if @notes.has(note) == is_on { return }
    studio.change_phrase(part, it => it.set_note(note, is_on), gesture: "stroke")
    if is_on and not player.is_playing {
      chord = written.chord_at(note.step / steps_per_beat)
      Speaker.play_now([
        Tone { delay: 0.0, timbre: tones.timbre_of(note.sound, written.voice, chord) },
      ])
    }
  }

  fn toggle(note: Note) {
    studio.end_gesture()
    paint(note, not @notes.has(note))
  }

  fn move_cursor(event: KeyEvent) {
    (down, right) = match event.key {
      "ArrowUp" => (-1, 0)
      "ArrowDown" => (1, 0)
      "ArrowLeft" => (0, -1)
      "ArrowRight" => (0, 1)
      else => return
    }

    event.prevent_default()
    Window.focus(
      "cell-{(@cursor.0 + down).clamp(0, rows.size - 1)}-{(@cursor.1 + right).clamp(0, @steps - 1)}"
    )
  }

  <div role="group" aria-label="Notes" on.keydown={move_cursor(event)}>
    for row, sound in rows key row {
      <div
        class="lane"
        class.group-start={sound == :bass(:octave) or sound == :drum(:hat)}
        class.backing={sound is not :melody(_)}
      >
        <span class="label">{label_of(sound)}</span>
        for step in 0..@steps {
          note = Note { step, sound }
          <button
            id="cell-{row}-{step}"
            class="plain cell"
            class.bar-start={step % (beats_per_bar * steps_per_beat) == 0}
            class.in-chord={
              sound is :melody(pitch) and written.chord_at(step / steps_per_beat).has_pitch(pitch)
            }
            aria-label={name_of(note)}
            aria-pressed={@notes.has(note)}
            tabindex={if (@cursor.0, min(@cursor.1, @steps - 1)) == (row, step) { 0 } else { -1 }}
            on.focus={@cursor = (row, step)}
            on.pointerdown={
              @is_tap = event.touch or event.pen
              if @is_tap or event.button != 0 { return }
              @stroke = not @notes.has(note)
              toggle(note)
            }
            on.pointerenter={if @stroke is some(is_on) { paint(note, is_on) }}
            on.click={if @is_tap or event.click_count == 0 { toggle(note) }}
          ></button>
        }
      </div>
    }
  </div>
}
