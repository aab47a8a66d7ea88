// A double click that closes something acts once, and does nothing to what was under it.
import test_tabs { BrowserTab, css, wait }
import ./driving { FakeSpeaker, choose, is_on, open_my_score, stored_score }
import ./speaker { Speaker }
import ./starter { starter_score }

with test_tabs, Speaker = FakeSpeaker {}

type Pointer = mouse | finger

fn middle_of(tab: BrowserTab, target: Str) -> (F64, F64) {
  box = tab.bounding_box(target)
  (box.x + box.width / 2.0, box.y + box.height / 2.0)
}

// Presses whatever is at that place in the window.
fn press_at(tab: BrowserTab, place: (F64, F64), pointer: Pointer) {
  surface = css(if tab.count(css("dialog")) > 0 { "dialog" } else { "html" })
  box = tab.bounding_box(surface)
  (x, y) = (place.0 - box.x, place.1 - box.y)
  match pointer {
    :mouse => {
      tab.point_at(surface, x, y)
      tab.pointer_down()
      tab.pointer_up()
    }
    :finger => {
      tab.finger_down(surface, x, y)
      tab.finger_up()
    }
  }
}

fn press_twice(tab: BrowserTab, place: (F64, F64), pointer: Pointer, gap: Duration) {
  press_at(tab, place, pointer)
  wait(gap)
  press_at(tab, place, pointer)
}

test "a double click on Cancel, or on Help's Close, leaves my score alone" {
  set_time_limit(120s)
  (tab, mine) = open_my_score()
  button = each("Cancel", "Close")
  for gap in [60ms, 120ms, 250ms] {
    if button == "Close" { tab.click("Help") } else { choose(tab, "Restore the example") }
    wait(1s)
    press_twice(tab, middle_of(tab, button), :mouse, gap)
    expect tab.count(css("dialog")) == 0 and stored_score(tab) == mine
  }

  tab.reload()
  expect stored_score(tab) == mine and is_on(tab, "B5 on beat 1")
}

test "a double click that agrees to restore the example does no more, but a later click counts" {
  set_time_limit(120s)
  (tab, mine) = open_my_score()
  (button, downloads) = each(("Replace it", 0), ("Download it first", 1))
  choose(tab, "Restore the example")
  wait(1s)
  place = middle_of(tab, button)
  press_twice(tab, place, :mouse, each(60ms, 120ms, 250ms))
  expect stored_score(tab) == starter_score and tab.downloads().size == downloads
  tab.click("Undo")
  expect stored_score(tab) == mine

  wait(1s)
  press_at(tab, place, :mouse)
  expect stored_score(tab).ground.phrase.notes.size == mine.ground.phrase.notes.size + 1
}

// Each has the clicks that open something, and then a target whose place will close it. That may
// be beside it, and over part of the page.
const ways_to_close: List<(List<Text>, Text)> = [
  (["More", "Restore the example"], "Cancel"),
  (["More", "Restore the example"], "Replace it"),
  (["More", "Start a blank score"], "Download it first"),
  (["Help"], "Close"),
  (["Help"], "Tempo"),
  (["Help"], "Play"),
  (["Help"], "Kick on beat 16"),
  (["More"], "Download the score"),
  (["More"], "Start a blank score"),
  (["More"], "Restore the example"),
  (["More"], "More"),
  (["More"], "Exit after beat 1"),
  (["Chord in bar 1"], "A5 on beat 2"),
  (["Length"], "Voice"),
  (["More", "Restore the example", "Replace it"], "Dismiss"),
]

test "whatever it closes, a double click or tap does what one does, and nothing to what's under it" {
  set_time_limit(240s)
  pointer = each(Pointer.mouse, Pointer.finger)
  (clicks, target) = ways_to_close[each(0..ways_to_close.size)]
  [once, twice] = [1, 2].map(presses => {
    (tab, _) = open_my_score(browser: "{presses}")
    tab.resize(1280, 800)
    under = if tab.is_visible(target) { some(middle_of(tab, target)) } else { none }
    for label in clicks {
      tab.click(label)
      wait(600ms)
    }

    before = stored_score(tab)
    place = under else middle_of(tab, target)
    for _ in 0..presses {
      press_at(tab, place, pointer)
      wait(120ms)
    }

    expect under is none or stored_score(tab) == before
    open = tab.count(css("dialog, [role=menu], select:open"))
    (stored_score(tab), tab.downloads().size, open, tab.texts(css(".masthead, dialog")))
  }) else panic("there are two")

  expect twice == once
}

test "a quick click elsewhere is a separate one, and so are quick clicks on the grid" {
  set_time_limit(120s)
  pointer = each(Pointer.mouse, Pointer.finger)
  (tab, _) = open_my_score()
  cell = middle_of(tab, "A5 on beat 2")
  choose(tab, "Restore the example")
  wait(1s)
  press_at(tab, middle_of(tab, "Cancel"), pointer)
  for is_written in [true, false, true] {
    wait(60ms)
    press_at(tab, cell, pointer)
    expect is_on(tab, "A5 on beat 2") == is_written
  }
}

test "a click straight after a key has closed a menu is a separate one" {
  (tab, _) = open_my_score()
  cell = middle_of(tab, "A5 on beat 2")
  tab.click(each("Chord in bar 1", "Help"))
  wait(100ms)
  tab.press("escape")
  press_at(tab, cell, :mouse)
  expect is_on(tab, "A5 on beat 2")
}

// No page test can press an option in a select's menu, so this one says what the page would hear.
test "after a select's menu, a press is stray only where the pointer is first seen" {
  (first, edge, beyond) =
    (Point { x: 5.0, y: 5.0 }, Point { x: 15.0, y: 15.0 }, Point { x: 16.0, y: 5.0 })
  open = State.idle.after(:select_seen_open)
  expect open.is_stray(beyond, mouse_reach)
  seen = open.after(:pointer_move(first)).after(:pointer_move(beyond))
  expect seen.is_stray(edge, mouse_reach) and not seen.is_stray(beyond, mouse_reach)
  expect seen.after(:stray_press(edge)).is_stray(beyond, mouse_reach)
  for ending in [Happening.key_up, :gap_over, :press(none, beyond)] {
    expect open.after(ending) is :idle and seen.after(ending) is :idle
  }
}
