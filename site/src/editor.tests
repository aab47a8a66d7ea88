import test_tabs { css, open_tab, wait }
import ./driving {
  FakeSpeaker, detail, first_visit, headline, is_on, notes_on_grid, open_page, wait_for_beat,
}
import ./speaker { Speaker }
import ./tones { Tone }

with test_tabs, Speaker = FakeSpeaker {}

test "a note is heard as it's written, and is saved" {
  tab = open_tab("/")
  tab.click("Orbit loop")
  expect notes_on_grid(tab) == 14 and is_on(tab, "E5 on beat 2½")
  tab.click("A4 on beat 3")
  expect Speaker.notes == [Tone { delay: 0.0, timbre: :lead(:bell, 69) }]
  tab.click("E5 on beat 2½")
  tab.reload()
  tab.click("Orbit loop")
  expect notes_on_grid(tab) == 14 and is_on(tab, "A4 on beat 3") and not is_on(tab, "E5 on beat 2½")
}

test "a stroke is one step to undo, and ends when the mouse is let go off the grid" {
  tab = open_tab("/")
  before = notes_on_grid(tab)
  tab.hover("B5 on beat 1")
  tab.pointer_down()
  tab.hover("B5 on beat 1½")
  tab.hover("B5 on beat 2")
  tab.hover(css("h1"))
  tab.pointer_up()
  tab.hover("B5 on beat 3")
  expect notes_on_grid(tab) == before + 3
  tab.click("B5 on beat 4")
  tab.click("Undo")
  expect notes_on_grid(tab) == before + 3
  tab.click("Undo")
  expect notes_on_grid(tab) == before and tab.is_disabled("Undo")
  tab.click("Redo")
  expect notes_on_grid(tab) == before + 3
}

test "a stroke that begins on a note rubs notes out, writes none, and is one step to undo" {
  tab = first_visit()
  tab.click("Storm loop")
  cells = ["1", "1½", "2", "2½"].map(beat => "A4 on beat {beat}")
  at_first = notes_on_grid(tab)
  tab.hover(cells[0])
  tab.pointer_down()
  for cell in cells[1..] { tab.hover(cell) }
  tab.pointer_up()
  expect not cells.any(cell => is_on(tab, cell)) and notes_on_grid(tab) == at_first - 3
  tab.press("ctrl+z")
  expect cells.map(cell => is_on(tab, cell)) == [true, true, false, true]
  expect notes_on_grid(tab) == at_first and tab.is_disabled("Undo")
  tab.press("ctrl+shift+z")
  expect not cells.any(cell => is_on(tab, cell)) and notes_on_grid(tab) == at_first - 3
}

test "a right click neither writes a note nor drives the car" {
  tab = first_visit()
  tab.right_click("B5 on beat 1")
  tab.right_click("Elevator")
  wait(1s)
  expect not is_on(tab, "B5 on beat 1") and tab.is_disabled("Undo")
  expect tab.texts(css(".height")) == ["36 m"]
  expect headline(tab) == "Take the elevator for a ride" and Speaker.beats.is_empty()
}

test "notes can be written with the keys" {
  tab = open_tab("/")
  tab.focus("B5 on beat 1")
  for key in ["left", "down", "right", "right", "enter"] { tab.press(key) }
  expect is_on(tab, "A5 on beat 2") and tab.is_focused("A5 on beat 2")
}

test "a tap writes one note" {
  tab = open_page(has_touch: true)
  tab.tap("B5 on beat 1")
  expect is_on(tab, "B5 on beat 1")
}

test "the chord and the voice change what's played" {
  tab = open_tab("/")
  tab.type("Chord in bar 1", "Dm")
  tab.type("Voice", "Flute")
  tab.click("Play")
  timbres = Speaker.beats[0].0.map(tone => tone.timbre)
  expect timbres.has(:lead(:flute, 64)) and timbres.has(:bass(50))
}

test "shortening a loop hides its end, and loses nothing" {
  tab = open_tab("/")
  tab.click("Orbit loop")
  tab.type("Length", "5 beats")
  expect notes_on_grid(tab) == 6 and tab.count(css(".exit-line")) == 0
  tab.type("Length", "16 beats")
  expect notes_on_grid(tab) == 14 and tab.count(css(".exit-line")) == 2
}

test "moving an exit changes a plan that's under way" {
  tab = open_tab("/")
  tab.press_in("Elevator", "end")
  wait_for_beat(tab, 2)
  tab.click("Exit after beat 4")
  tab.click("Exit after beat 3")
  expect detail(tab)
    == "From the exit after beat 3, by Lift-off then Cloudbreak. Orbit arrives in 14 beats."
}

test "a loop with no exits is flagged, and keeps playing" {
  set_time_limit(120s)
  tab = open_tab("/")
  expect tab.count(css(".no-route")) == 0
  for beat in [4, 8, 16] { tab.click("Exit after beat {beat}") }
  expect tab.count(css(".band-storm .no-route")) == 1 and tab.count(css(".no-route")) == 2
  tab.click("Go to Storm")
  wait_for_beat(tab, 19)
  expect headline(tab) == "No route to Storm"
  expect tab.count(css(".overlay :nth-child(3).playhead")) == 1
}

test "another tab's edit shows, and can't be undone from this one" {
  tab = open_tab("/")
  tab.type("Tempo", "90")
  other = open_tab("/")
  other.type("Tempo", "140")
  expect tab.texts(css("#tempo")) == ["140 bpm"] and tab.is_disabled("Undo")
}

test "the tinted cells are those of each bar's chord" {
  tab = open_tab("/")
  tinted = ["G4 on beat 4½", "G4 on beat 5", "A4 on beat 4½", "A4 on beat 5"].map(
    name => tab.count(css(".in-chord[aria-label='{name}']"))
  )
  expect tinted == [1, 0, 0, 1]
}
