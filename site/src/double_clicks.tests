// A double click that closes something acts once, and does nothing to what was under it.
import test_tabs { BrowserTab, css, wait }
import ./driving { FakeSpeaker, choose, open_my_score, stored_score }
import ./speaker { Speaker }
import ./starter { starter_score }

with test_tabs, Speaker = FakeSpeaker {}

type Pointer = mouse | finger

fn middle_of(tab: BrowserTab, target: Str) -> (F64, F64) {
  box = tab.bounding_box(target)
  (box.x + box.width / 2.0, box.y + box.height / 2.0)
}

// Presses whatever is at that place in the window.
fn press_at(tab: BrowserTab, place: (F64, F64), pointer: Pointer) {
  surface = css(if tab.count(css("dialog")) > 0 { "dialog" } else { "html" })
  box = tab.bounding_box(surface)
  (x, y) = (place.0 - box.x, place.1 - box.y)
  match pointer {
    :mouse => {
      tab.point_at(surface, x, y)
      tab.pointer_down()
      tab.pointer_up()
    }
    :finger => {
      tab.finger_down(surface, x, y)
      tab.finger_up()
    }
  }
}

fn press_twice(tab: BrowserTab, place: (F64, F64), pointer: Pointer, gap: Duration) {
  press_at(tab, place, pointer)
  wait(gap)
  press_at(tab, place, pointer)
}

test "a double click on Cancel, or on Help's Close, leaves my score alone" {
  set_time_limit(120s)
  (tab, mine) = open_my_score()
  button = each("Cancel", "Close")
  for gap in [60ms, 120ms, 250ms] {
    if button == "Close" { tab.click("Help") } else { choose(tab, "Restore the example") }
    wait(1s)
    press_twice(tab, middle_of(tab, button), :mouse, gap)
    expect tab.count(css("dialog")) == 0 and stored_score(tab) == mine
  }

  tab.reload()
  expect stored_score(tab) == mine and tab.attribute("B5 on beat 1", "aria-pressed") == "true"
}

test "a double click on a yes gives just the example, and a click a second later writes a note" {
  set_time_limit(120s)
  (tab, mine) = open_my_score()
  (button, downloads) = each(("Replace it", 0), ("Download it first", 1))
  choose(tab, "Restore the example")
  wait(1s)
  place = middle_of(tab, button)
  press_twice(tab, place, :mouse, each(60ms, 120ms, 250ms))
  expect stored_score(tab) == starter_score and tab.downloads().size == downloads
  tab.click("Undo")
  expect stored_score(tab) == mine

  wait(1s)
  press_at(tab, place, :mouse)
  expect stored_score(tab).ground.phrase.notes.size == mine.ground.phrase.notes.size + 1
}
