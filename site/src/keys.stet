// The keyboard's shortcuts, and the sheet that explains the page.
import browser
import icons { Icon }
import widgets/dialog
import widgets/shortcuts { Command, KeyCaps }
import ./elevator
import ./player
import ./score { Band }
import ./studio

type Action = play | record | call(Band) | undo | redo | help

const commands: List<Command<Action>> = [
  Command { id: :play, label: "Play or pause", keys: "p" },
  Command { id: :record, label: "Record a trip, or save it", keys: "r" },
  Command { id: :call(:ground), label: "Go to Ground", keys: "1" },
  Command { id: :call(:storm), label: "Go to Storm", keys: "2" },
  Command { id: :call(:orbit), label: "Go to Orbit", keys: "3" },
  Command { id: :undo, label: "Undo", keys: "mod+z" },
  Command { id: :redo, label: "Redo", keys: "mod+shift+z" },
  Command { id: :help, label: "Show this help", keys: "?" },
]

var listener = shortcuts.Listener()
var shows_help = false

pub fn press(reported: KeyEvent) {
  event = KeyEvent {
    ..reported,
    in_text_field: reported.in_text_field and not is_on_menu(reported),
  }

  if @listener.press(event, commands) is some(wanted) {
    // Otherwise a key that's held a moment too long would start and stop by turns.
    if not event.repeat or wanted is :undo | :redo { run(wanted) }
  } else if not (event.in_text_field or event.ctrl or event.meta or event.alt) {
    drive(event)
  }
}

// A menu counts as a text field, since typing chooses in it. But the browser keeps an open menu's
// keys to itself, so one that reports a key is closed.
fn is_on_menu(event: KeyEvent) -> Bool {
  browser.event_of(event.handle)?.target?.as<HTMLSelectElement>() is not none
}

fn run(wanted: Action) {
  match wanted {
    :play => player.play_or_pause()
    :record => player.record_or_stop()
    :call(band) => player.call_to(band)
    :undo => studio.undo()
    :redo => studio.redo()
    :help => @shows_help = true
  }
}

fn drive(event: KeyEvent) {
  match event.key {
    "w" | "W" => player.hold_key(event.code, elevator.top)
    "s" | "S" => player.hold_key(event.code, 0)
    else => return
  }

  event.prevent_default()
}

pub view Help() {
  <button class="ghost icon" aria-label="Help" data-tip="Help" on.click={@shows_help = true}>
    <Icon name={icons.circle_question_mark}/>
  </button>
  if @shows_help {
    <dialog.Dialog aria-label="How it works" on.close={@shows_help = false}>
      <h2>"How it works"</h2>
      <p>
        "Each band has a " <b>"loop"</b> ". The music can leave it only at a marked " <b>"exit"</b>
        ", by playing a " <b>"link"</b> " that lands at the top of another loop."
      </p>
      <p>
        "On every beat, the page picks the earliest route to the elevator's band. "
        "Turn back before the exit, and the change is canceled. Once a link has begun, it finishes."
      </p>
      <p>"Hold " <KeyCaps keys="w"/> " or " <KeyCaps keys="s"/> " to drive, or drag the car."</p>
      <shortcuts.Sheet commands={commands}/>
      <footer><button on.click={@shows_help = false}>"Close"</button></footer>
    </dialog.Dialog>
  }
}
