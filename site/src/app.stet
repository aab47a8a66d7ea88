import icons { Icon }
import storage
import ./conductor { Conductor }
import ./elevator
import ./player
import ./shaft { Shaft }
import ./speaker { BrowserSpeaker, Speaker }

with Speaker = BrowserSpeaker {}

fn press(event: KeyEvent) {
  if event.in_text_field or event.ctrl or event.meta or event.alt { return }
  match event.key {
    "w" | "W" => shaft.hold_key(event.code, elevator.top)
    "s" | "S" => shaft.hold_key(event.code, 0)
    else => {}
  }
}

view Page() {
  <main class="studio dark" on.keydown={press(event)} on.keyup={shaft.release_key(event.code)}>
    <header class="masthead">
      <h1>"Music for a Space Elevator"</h1>
      <Volume/>
      <button class="primary play" on.click={player.play_or_pause()}>
        if player.is_playing {
          <Icon name={icons.pause}/> "Pause"
        } else {
          <Icon name={icons.play}/> "Play"
        }
      </button>
    </header>
    <div class="shaft-area"><Shaft/></div>
    <Conductor/>
  </main>
}

view Volume() {
  live saved = storage.slot("volume", 80)
  live percent = @saved.value.clamp(0, 100)

  task turn_the_knob {
    restart on @percent

    Speaker.set_volume((F64(@percent) / 100.0).pow(2.0))
  }

  <label class="knob">
    <Icon name={if @percent == 0 { icons.volume_x } else { icons.volume_2 }}/>
    <input
      type="range"
      aria-label="Volume"
      min="0"
      max="100"
      value={@percent}
      on.input={@saved.set(value)}
    />
  </label>
}
