// Edits one loop or link at a time.
import ./edits { Part }
import ./phrase { Phrase, Voice }
import ./player
import ./roll { Roll, change_phrase }
import ./score { Band }
import ./status
import ./studio

// Until a part is chosen, the editor shows whichever is playing.
var chosen: Part? = none

live playing_part = edits.part_at(player.place)

// A link can vanish while it's on show, by an undo or from another tab.
live part = {
  wanted = @chosen else @playing_part
  if edits.find_phrase(studio.score, wanted) is none {
    Part.band_loop(player.place.band())
  } else {
    wanted
  }
}

pub fn choose(wanted: Part) { @chosen = wanted }

pub view Editor() {
  <div class="editor">
    <nav aria-label="Loops and links">
      for band in Band.all.reversed() {
        <div class="group band-{band.name}">
          <PartButton target={:band_loop(band)}><strong>"{band.label} loop"</strong></PartButton>
        </div>
      }
      <label class="follow">
        <input
          type="checkbox"
          role="switch"
          checked={@chosen is none}
          on.change={@chosen = if checked { none } else { @part }}
        />
        "Follow the music"
      </label>
    </nav>

    // Reaching for the editor stops it from following, or a part could change under the hand.
    <div class="sheet" on.pointerdown={choose(@part)} on.focusin={choose(@part)}>
      if @part is :band_loop(band) { <LoopSheet band={band}/> }
    </div>
  </div>
}

view PartButton(target: Part, children: view()) {
  <button class="plain part" aria-pressed={@part == target} on.click={choose(target)}>
    children()
    if player.is_playing and @playing_part == target { <i class="sounding" aria-hidden="true"></i> }
  </button>
}

live playhead: Int? = if player.is_playing and @playing_part == @part {
  player.place.beat()
} else {
  none
}

view LoopSheet(band: Band) {
  live written = studio.score.loop_of(band).phrase

  <section class="band-{band.name}" aria-label="{band.label} loop">
    <div class="settings">
      <h2>"{band.label} loop"</h2>
      <PhraseFields written={@written}/>
    </div>
    <Roll part={:band_loop(band)} written={@written} playhead={@playhead}/>
    <p class="hint">
      "Click or drag to write notes. The tinted cells fit the chord. Click a ring to mark an exit after that beat."
    </p>
  </section>
}

view PhraseFields(written: Phrase) {
  <select
    aria-label="Length"
    value={written.beats}
    on.change={change_phrase(@part, it => it.beats = value)}
  >
    for beats in 1..=phrase.max_beats { <option value={beats}>{status.beats(beats)}</option> }
  </select>
  <select
    aria-label="Voice"
    value={written.voice}
    on.change={change_phrase(@part, it => it.voice = value)}
  >
    for voice in Voice.all { <option value={voice.name}>{voice.label}</option> }
  </select>
}
