// Lists the loops and links, beside the one that's being edited.
import icons { Icon }
import ./edits { Part }
import ./score { Band }
import ./selection
import ./sheets { LinkSheet, LoopSheet }
import ./studio
import ./usage

pub view Editor() {
  <div class="editor">
    <nav aria-label="Loops and links">
      for band in Band.all.reversed() { <BandParts band={band}/> }
      <label class="follow">
        <input
          type="checkbox"
          role="switch"
          checked={selection.is_following}
          on.change={if checked { selection.follow() } else { selection.stay() }}
        />
        "Follow the music"
      </label>
    </nav>

    // Reaching for the sheet stops it from following, or the part could change under the hand.
    <div on.pointerdown={selection.stay()} on.focusin={selection.stay()}>
      match selection.part {
        :band_loop(band) => <LoopSheet key={band} band={band}/>
        :link(id) => if edits.find_link(studio.score, id) is some(link) {
          <LinkSheet key={id} link={link}/>
        }
      }
    </div>
  </div>
}

view BandParts(band: Band) {
  fn add_link() {
    link = edits.new_link(studio.score, band)
    if studio.change(score => score.links.push(link)) { selection.choose(:link(link.id)) }
  }

  <div class="group band-{band.name}">
    <PartButton part={:band_loop(band)} label="{band.label} loop">
      <strong>"{band.label} loop"</strong>
    </PartButton>
    for i, link in studio.score.links.filter(link => link.from == band) key i {
      <PartButton part={:link(link.id)} label="{link.name}, to {link.to.label}">
        <span class="name" class.unused={not usage.is_used(studio.score, link)}>{link.name}</span>
        <small class="band-{link.to.name}">"→ {link.to.label}"</small>
      </PartButton>
    }
    <button
      class="plain part add"
      aria-label="Add a link from {band.label}"
      disabled={not edits.has_room_for_link(studio.score)}
      on.click={add_link()}
    >
      if edits.has_room_for_link(studio.score) {
        <Icon name={icons.plus}/> "Add a link"
      } else {
        "{score.max_links} links is the most"
      }
    </button>
  </div>
}

view PartButton(part: Part, label: Str, children: view()) {
  <button
    class="plain part"
    aria-label={label}
    aria-pressed={selection.part == part}
    on.click={selection.choose(part)}
  >
    children()
    if selection.sounding == part { <i class="sounding"></i> }
  </button>
}
