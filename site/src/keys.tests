import test_tabs { BrowserTab, css, open_tab, wait }
import ./driving { FakeSpeaker, altitude, beat_count, first_visit, headline, is_on }
import ./speaker { Speaker }

with test_tabs, Speaker = FakeSpeaker {}

// Only a real browser's menus open, and choose by the letters that are typed. Measuring the page
// moves the test there.
fn open_in_chromium() -> BrowserTab {
  tab = open_tab("/")
  _ = tab.bounding_box(css("main"))
  tab
}

test "the keys play, call the car and undo" {
  tab = open_tab("/")
  tab.key_down("p")
  tab.key_repeat("p")
  tab.key_up("p")
  expect headline(tab) == "Ground is playing"
  tab.press("p")
  tab.press("2")
  wait(4s)
  expect headline(tab) == "Paused" and altitude(tab) == 450
  tab.click("Exit after beat 1")
  tab.press("ctrl+z")
  expect not is_on(tab, "Exit after beat 1")
}

test "typing a name drives nothing, and the playing music doesn't disturb it" {
  tab = open_tab("/")
  tab.click("Play")
  tab.click("Lift-off, to Storm")
  tab.type("Name", "Swoop")
  for key in ["w", "p", "3"] { tab.press(key) }
  wait(2s)
  tab.press("enter")
  expect tab.is_visible("Swoopwp3, to Storm") and headline(tab) == "Ground is playing"
  expect altitude(tab) == 40
}

test "the help opens and closes" {
  tab = open_tab("/")
  tab.press("?")
  expect tab.is_visible("Record a trip, or save it")
  tab.click("Close")
  expect tab.count(css("dialog")) == 0
}

test "opening the help lets go of a held key" {
  tab = open_tab("/")
  tab.key_down("w")
  wait(525ms)
  tab.press("?")
  tab.key_up("w")
  wait(2s)
  expect altitude(tab) == 110
}

test "the car stops if the window loses the focus with a key held, and the music plays on" {
  tab = first_visit()
  tab.key_down("w")
  wait(1025ms)
  expect altitude(tab) == 180 and beat_count(tab) == 2

  // Hiding a tab takes the focus from its window.
  tab.hide()
  wait(2s)
  tab.show()
  wait(2s)
  expect altitude(tab) == 180 and headline(tab) == "Ground is playing"
  expect beat_count(tab) == 10 and Speaker.beats.size == 10
}

test "after a length is chosen, the keys drive and leave it alone" {
  set_time_limit(120s)
  tab = open_in_chromium()
  tab.type("Length", "15 beats")
  for (key, goal) in [("3", 750), ("1", 150)] {
    tab.press(key)
    wait(6s)
    expect tab.value("Length") == "15" and tab.is_focused("Length")
    expect altitude(tab) == goal and tab.is_visible("Pause")
  }

  tab.press("p")
  expect headline(tab) == "Paused" and tab.value("Length") == "15"
  tab.click("Undo")
  expect tab.value("Length") == "16" and tab.is_disabled("Undo")
}

test "after a voice is chosen, W drives and the arrows choose, but a name takes every key" {
  set_time_limit(120s)
  tab = open_in_chromium()
  tab.click("Lift-off, to Storm")
  tab.type("Voice", "Flute")
  tab.key_down("w")
  wait(1025ms)
  tab.key_up("w")
  wait(1s)
  expect altitude(tab) == 180 and tab.value("Voice") == "flute"
  tab.press("up")
  expect tab.value("Voice") == "bell"
  tab.type("Name", "WS 123 pr")
  wait(1s)
  expect tab.value("Name") == "WS 123 pr" and altitude(tab) == 180
  expect headline(tab) == "Ground is playing" and tab.is_visible("Record a trip")
}

test "Tab reaches a menu, which keeps its keys while it's open" {
  tab = open_in_chromium()
  tab.press_in("Voice", "shift+tab")
  expect tab.is_focused("Length")
  for key in ["space", "3", "enter"] { tab.press(key) }
  wait(1s)
  expect tab.value("Length") == "3" and altitude(tab) == 40
}

// This finds the menus on the page, so it covers one that's added later.
test "on any closed menu, each key does what Help says, and none changes the score" {
  set_time_limit(240s)
  tab = open_in_chromium()
  part = each("Ground loop", "Slingshot, to Orbit")
  tab.click(part)
  menus = [".settings", ".roll"].flat_map(
    area => List.filled_by(
      tab.count(css("{area} select")),
      i => css("{area} select:nth-of-type({i + 1})"),
    )
  )
  expect menus.size == tab.count(css("select")) and menus.size >= 6

  for menu in menus {
    tab.reload()
    tab.click(part)
    tab.focus(menu)
    for (key, is_up) in [("3", true), ("1", false), ("2", true), ("s", false), ("w", true)] {
      before = altitude(tab)
      tab.key_down(key)
      tab.key_repeat(key)
      wait(if key == "3" { 1500ms } else { 200ms })
      tab.key_up(key)
      after = altitude(tab)
      expect (menu, key, after != before, after > before) == (menu, key, true, is_up)
    }

    for (key, button) in [("r", "Save the trip"), ("r", "Record a trip"), ("p", "Play")] {
      tab.press(key)
      expect (menu, key, tab.is_visible(button)) == (menu, key, true)
    }

    expect tab.is_focused(menu) and tab.is_disabled("Undo")
  }
}
