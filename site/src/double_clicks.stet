// Keeps a click that closes a dialog, a menu or a toast from going on, as a double click, to
// whatever was under it. Stet drops such a click by itself, but the grid and the cable act as soon
// as they're pressed. The browser hasn't counted clicks by then, so this goes by time and place.
import browser

const longest_gap = 500ms

// How many pixels apart the two presses may be.
const mouse_reach = 10.0
const finger_reach = 40.0

data Point { x: F64, y: F64 }

// A cover is a dialog, a menu or a toast that the page draws. A <select>'s menu is drawn by the
// browser, which tells the page nothing of the presses in it, so it has states of its own.
type State =
  | idle                           // No press can have just closed anything.
  | cover_pressed(Element, Point)  // This press has closed the cover, if that's now gone.
  | select_open                    // A press may close it at any moment, unseen and anywhere.
  | select_pressed(Point)          // That press is taken to have been here.

type Happening =
  | press(cover: Element?, at: Point)
  | stray_press(Point)
  | pointer_move(Point)
  | key_up
  | select_seen_open
  | gap_over

var state = State.idle

// Whether the latest press was stray, in which case the events that follow from it are dropped.
var is_ignoring = false

fn State.after(self, happening: Happening) -> State {
  match (self, happening) {
    (_, :press(some(cover), at)) => :cover_pressed(cover, at)
    (_, :press(none, _)) | (_, :gap_over) => :idle
    (_, :select_seen_open) => :select_open

    // A third press is measured from the second.
    (:cover_pressed(cover, _), :stray_press(at)) => :cover_pressed(cover, at)
    (:select_open | :select_pressed(_), :stray_press(at)) => :select_pressed(at)

    // A press in a select's menu was wherever the pointer is first seen afterward.
    (:select_open, :pointer_move(at)) => :select_pressed(at)

    // A key that closes a select's menu comes up on the page, and shows that no press did.
    (:select_open | :select_pressed(_), :key_up) => :idle
    else => self
  }
}

fn State.is_stray(self, press: Point, reach: F64) -> Bool {
  match self {
    :idle => false
    :cover_pressed(cover, first) => not cover.is_connected and distance(first, press) <= reach
    :select_open => true
    :select_pressed(first) => distance(first, press) <= reach
  }
}

fn distance(one: Point, other: Point) -> F64 {
  max((one.x - other.x).abs(), (one.y - other.y).abs())
}

// Nothing else changes the state.
fn hear(happening: Happening) { @state = @state.after(happening) }

// These listeners hear each event before anything on the page does.
pub fn ignore_stray_presses() {
  window.on_pointerdown(event => begin_press(event), capture: true)
  window.on_pointermove(event => hear(:pointer_move(point_of(event))), capture: true)
  window.on_pointerup(_ => time_the_gap(), capture: true)
  window.on_keyup(_ => hear(:key_up), capture: true)
  window.on_mousedown(event => drop_if_ignoring(event), capture: true)

  // A click that a key or the page itself makes has no count.
  window.on_click(event => if event.detail > 0 { drop_if_ignoring(event) }, capture: true)

  // A slider follows a finger from the first touch. Anywhere else, the finger may still scroll.
  window.on_touchstart(
    event => if event.target?.as<HTMLInputElement>() is not none { drop_if_ignoring(event) },
    capture: true,
    passive: false,
  )
}

fn begin_press(event: browser.PointerEvent) {
  at = point_of(event)
  reach = if event.pointer_type == "mouse" { mouse_reach } else { finger_reach }
  @is_ignoring = @state.is_stray(at, reach)
  hear(if @is_ignoring { :stray_press(at) } else { :press(cover_for(event), at) })
  time_the_gap()
  if @is_ignoring { event.stop_propagation() }
}

// If the first click keeps the page busy, the second is heard late, but before this timer is.
action time_the_gap() {
  restart if running

  await sleep(longest_gap)
  hear(:gap_over)
}

// A press anywhere may close a dialog or a menu, but only one on a toast closes that.
fn cover_for(event: browser.PointerEvent) -> Element? {
  event.target_element?.closest(".toast") else document.query_selector("dialog, [role=menu]")
}

fn point_of(event: browser.PointerEvent) -> Point { Point { x: event.client_x, y: event.client_y } }

fn drop_if_ignoring(event: Event) {
  if not @is_ignoring { return }
  event.prevent_default()
  event.stop_propagation()
}

// Any frame in which a select's menu is open may be the one in which it's pressed.
task watch_select_menus {
  loop {
    await Window.wait_for(["mousedown", "keydown"])
    loop {
      _ = await Window.next_frame()
      if not is_select_open() { break }
      hear(:select_seen_open)
      time_the_gap()
    }
  }
}

// An older browser doesn't know this selector.
fn is_select_open() -> Bool {
  (document.query_selector("select:open") catch _ { none }) is not none
}
