import widgets/toasts
import widgets/tooltips
import ./conductor { Conductor }
import ./elevator
import ./masthead { Masthead }
import ./shaft { Shaft }
import ./speaker { BrowserSpeaker, Speaker }
import ./workbench { Workbench }

with Speaker = BrowserSpeaker {}

fn press(event: KeyEvent) {
  if event.in_text_field or event.ctrl or event.meta or event.alt { return }
  match event.key {
    "w" | "W" => shaft.hold_key(event.code, elevator.top)
    "s" | "S" => shaft.hold_key(event.code, 0)
    else => {}
  }
}

view Page() {
  <main class="studio dark" on.keydown={press(event)} on.keyup={shaft.release_key(event.code)}>
    <Masthead/>
    <div class="shaft-area"><Shaft/></div>
    <Conductor/>
    <Workbench/>
    <toasts.ToastList/>
    <tooltips.Tooltips/>
  </main>
}
