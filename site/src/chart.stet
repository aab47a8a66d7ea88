// Draws the elevator and the music against time, with a row for each band.
import ./elevator
import ./events
import ./journey { Frame }
import ./score { Band }
import ./stretches { Stretch }

// Every layer is `span` ticks wide, and may draw past its edges.
fn across(tick: Int, span: Int) -> F64 { F64(tick) * 100.0 / F64(span) }

fn down(altitude: Int) -> F64 { 100.0 - F64(altitude) * 100.0 / F64(elevator.top + 1) }

pub view Chart(label: Str, children: view()) {
  <div class="chart" role="img" aria-label={label}>
    for band in Band.all.reversed() { <div class="band band-{band.name}">{band.label}</div> }
    <div class="plot">children()</div>
  </div>
}

pub view BeatLines(frames: List<Frame>, span: Int) {
  <svg>
    for frame in frames.filter(frame => frame.onset != :nothing) key frame.count {
      x = across(frame.tick, span)
      <line class="beat" x1="{x}%" x2="{x}%" y1="0" y2="100%"/>
    }
  </svg>
}

pub view ElevatorLine(frames: List<Frame>, span: Int) {
  live points = frames.map(frame => "{frame.tick},{elevator.top - frame.altitude}").join(" ")

  <svg viewBox="0 0 {span} {elevator.top}" preserveAspectRatio="none">
    <polyline class="elevator" points={@points}/>
  </svg>
}

pub view MusicLine(stretches: List<Stretch>, span: Int, is_faded: Bool = false) {
  <svg class.faded={is_faded}>
    for i, stretch in stretches key i {
      <line
        class={match stretch.section {
          :band_loop(band) => "music band-{band.name}"
          :link(_, _, to) => "music linking band-{to.name}"
        }}
        x1="{across(stretch.start.tick, span)}%"
        y1="{down(stretch.start.level)}%"
        x2="{across(stretch.end.tick, span)}%"
        y2="{down(stretch.end.level)}%"
      />
    }
  </svg>
}

pub view LinkNames(stretches: List<Stretch>, span: Int) {
  <svg>
    for i, stretch in stretches key i {
      :link(name, _, _) = stretch.section else continue
      x = across(stretch.start.tick + stretch.end.tick, 2 * span)
      <text x="{x}%" y="{down((stretch.start.level + stretch.end.level) / 2)}%">{name}</text>
    }
  </svg>
}

pub view ExitMarks(frames: List<Frame>, span: Int) {
  <svg>
    for frame in frames.filter(frame => frame.onset == :exit) key frame.count {
      <circle class="exit" cx="{across(frame.tick, span)}%" cy="{down(frame.level)}%" r="4.5"/>
    }
  </svg>
}

pub view CancelMarks(frames: List<Frame>, span: Int) {
  <svg>
    for entry in events.entries_of(frames) key (entry.tick, entry.event.words()) {
      if entry.event is not :canceled(_) { continue }
      frame = frames[entry.tick - frames[0].tick]
      <text class="cancel" x="{across(frame.tick, span)}%" y="{down(frame.level)}%">"✕"</text>
    }
  </svg>
}

pub view Legend(children: view()) {
  <p class="legend">
    <span><i class="key-elevator"></i>"Elevator"</span>
    <span><i class="key-music"></i>"Music"</span>
    <span><b class="key-cancel">"✕"</b>"Canceled"</span>
    children()
  </p>
}
