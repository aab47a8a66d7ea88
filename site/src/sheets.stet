// The settings and the grid for one loop or link.
import icons { Icon }
import ./audition
import ./edits { Part }
import ./name_field { NameField }
import ./phrase { Phrase, Voice }
import ./roll { Roll }
import ./score { Band, Link }
import ./selection
import ./status
import ./studio
import ./usage

pub view LoopSheet(band: Band) {
  live written = studio.score.loop_of(band).phrase

  <section class="band-{band.name}" aria-label="Loop editor">
    <div class="settings">
      <h2>"{band.label} loop"</h2>
      <PhraseFields part={:band_loop(band)} written={@written}/>
      <ListenButton part={:band_loop(band)}/>
    </div>
    <Roll part={:band_loop(band)} written={@written} playhead={selection.playhead}/>
    <p class="hint">
      "Click or drag to write notes. Tinted cells fit the chord. Click a ring to mark an exit after that beat."
    </p>
  </section>
}

pub view LinkSheet(link: Link) {
  fn delete() {
    (id, from) = (link.id, link.from)
    selection.choose(:band_loop(from))
    studio.change(score => score.links.retain(other => other.id != id))
  }

  <section class="band-{link.to.name}" aria-label="Link editor">
    <div class="settings">
      <NameField
        aria-label="Name"
        maxlength={score.max_name_length}
        name={link.name}
        on.rename={studio.change_link(link.id, it => it.name = copy value)}
      />
      <RouteFields link={link}/>
      <PhraseFields part={:link(link.id)} written={link.phrase}/>
      <div class="buttons">
        <ListenButton part={:link(link.id)}/>
        <button
          class="ghost icon"
          aria-label="Delete this link"
          data-tip="Delete this link"
          on.click={delete()}
        >
          <Icon name={icons.trash_2}/>
        </button>
      </div>
    </div>
    <Roll part={:link(link.id)} written={link.phrase} playhead={selection.playhead}/>
    if usage.why_unused(studio.score, link) is some(reason) {
      <p class="hint trouble" role="status">{reason.words(link)}</p>
    } else {
      <p class="hint">
        "This plays once on the way out of {link.from.label}, and lands on {link.to.label}'s first beat."
      </p>
    }
  </section>
}

view RouteFields(link: Link) {
  // The link's own exit is listed even if it has been unmarked.
  live exits = List
    .filled_by(phrase.max_beats, beat => beat)
    .filter(beat => studio.score.loop_of(link.from).has_exit(beat) or link.only_exit == beat)

  <select
    aria-label="Leaves from"
    value={link.only_exit}
    on.change={studio.change_link(link.id, it => it.only_exit = value)}
  >
    <option value="">"From any exit"</option>
    for exit in @exits { <option value={exit}>"After beat {exit + 1} only"</option> }
  </select>
  <select
    aria-label="Leads to"
    value={link.to}
    on.change={studio.change_link(link.id, it => it.to = value)}
  >
    for band in Band.all.filter(band => band != link.from) {
      <option value={band.name}>"To {band.label}"</option>
    }
  </select>
}

view PhraseFields(part: Part, written: Phrase) {
  <select
    aria-label="Length"
    value={written.beats}
    on.change={studio.change_phrase(part, it => it.beats = value)}
  >
    for beats in 1..=phrase.max_beats { <option value={beats}>{status.beats(beats)}</option> }
  </select>
  <select
    aria-label="Voice"
    value={written.voice}
    on.change={studio.change_phrase(part, it => it.voice = value)}
  >
    for voice in Voice.all { <option value={voice.name}>{voice.label}</option> }
  </select>
}

view ListenButton(part: Part) {
  <button
    class="listen"
    on.click={if audition.is_running { audition.stop() } else { audition.listen_to(part) }}
  >
    <Icon name={if audition.is_running { icons.square } else { icons.headphones }}/>
    if audition.is_running { "Stop" } else { "Listen" }
  </button>
}
