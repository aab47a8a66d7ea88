// Keeps a click that closes a dialog, a menu or a toast from going on, as a double click, to
// whatever was under it. Stet drops such a click by itself, but the grid and the cable act as soon
// as they're pressed. The browser hasn't counted clicks by then, so this goes by time and place.
import browser

const longest_gap = 500ms

// How many pixels apart the two presses may be.
const mouse_reach = 10.0
const finger_reach = 40.0

// The browser draws a <select>'s menu, and tells the page nothing of the presses in it.
type Cover = drawn(Element) | select_menu

data Press { cover: Cover, place: (F64, F64)? }

// This is the latest press, if it was just now, and there was something for it to close.
var latest: Press? = none
var is_ignoring = false

// These listeners hear each event before anything on the page does.
pub fn ignore_stray_presses() {
  window.on_pointerdown(event => begin_press(event), capture: true)
  window.on_pointermove(event => find_place(event), capture: true)
  window.on_pointerup(_ => forget_soon(), capture: true)
  window.on_mousedown(event => drop_if_ignoring(event), capture: true)

  // A key that closes a select's menu comes up on the page, and shows that no press did.
  window.on_keyup(_ => if @latest?.cover is some(:select_menu) { @latest = none }, capture: true)

  // A click that a key or the page itself makes has no count.
  window.on_click(event => if event.detail > 0 { drop_if_ignoring(event) }, capture: true)

  // A slider follows a finger from the first touch. Anywhere else, the finger may still scroll.
  window.on_touchstart(
    event => if event.target?.as<HTMLInputElement>() is not none { drop_if_ignoring(event) },
    capture: true,
    passive: false,
  )
}

fn begin_press(event: browser.PointerEvent) {
  @is_ignoring = @latest is some(first) and is_stray(first, event)
  cover = if @is_ignoring { @latest?.cover } else { drawn_cover(event) }
  @latest = cover.map(it => Press { cover: it, place: place_of(event) })
  forget_soon()
  if @is_ignoring { event.stop_propagation() }
}

// If the first click keeps the page busy, the second is heard late, but before this timer is.
action forget_soon() {
  restart if running

  await sleep(longest_gap)
  @latest = none
}

// A press in a select's menu was wherever the pointer is first seen afterward.
fn find_place(event: browser.PointerEvent) {
  if edit @latest is some(press) and press.place is none { press.place = place_of(event) }
}

fn is_stray(first: Press, event: browser.PointerEvent) -> Bool {
  if first.cover is :drawn(element) and element.is_connected { return false }
  (x, y) = first.place else place_of(event)
  reach = if event.pointer_type == "mouse" { mouse_reach } else { finger_reach }
  max((event.client_x - x).abs(), (event.client_y - y).abs()) <= reach
}

fn drawn_cover(event: browser.PointerEvent) -> Cover? {
  toast = event.target_element?.closest(".toast")
  :drawn(toast else try document.query_selector("dialog, [role=menu]"))
}

fn place_of(event: browser.PointerEvent) -> (F64, F64) { (event.client_x, event.client_y) }

fn drop_if_ignoring(event: Event) {
  if not @is_ignoring { return }
  event.prevent_default()
  event.stop_propagation()
}

// Any frame in which a select's menu is open may be the one in which it's pressed.
task watch_select_menus {
  loop {
    await Window.wait_for(["mousedown", "keydown"])
    loop {
      _ = await Window.next_frame()
      if not is_select_open() { break }
      @latest = Press { cover: :select_menu, place: none }
      forget_soon()
    }
  }
}

// An older browser doesn't know this selector.
fn is_select_open() -> Bool {
  (document.query_selector("select:open") catch _ { none }) is not none
}
