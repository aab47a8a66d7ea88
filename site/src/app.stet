import icons { Icon }
import ./conductor { Conductor }
import ./elevator
import ./player
import ./shaft { Shaft }

fn press(event: KeyEvent) {
  if event.in_text_field or event.ctrl or event.meta or event.alt { return }
  match event.key {
    "w" | "W" => shaft.hold_key(event.code, elevator.top)
    "s" | "S" => shaft.hold_key(event.code, 0)
    else => {}
  }
}

view Page() {
  <main class="studio dark" on.keydown={press(event)} on.keyup={shaft.release_key(event.code)}>
    <header class="masthead">
      <h1>"Music for a Space Elevator"</h1>
      <button class="primary play" on.click={player.play_or_pause()}>
        if player.is_playing {
          <Icon name={icons.pause}/> "Pause"
        } else {
          <Icon name={icons.play}/> "Play"
        }
      </button>
    </header>
    <div class="shaft-area"><Shaft/></div>
    <Conductor/>
  </main>
}
