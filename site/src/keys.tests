import test_tabs { css, open_tab, wait }
import ./driving { FakeSpeaker, headline }
import ./speaker { Speaker }

with test_tabs, Speaker = FakeSpeaker {}

test "the keys play, call the car and undo" {
  tab = open_tab("/")
  tab.key_down("p")
  tab.key_repeat("p")
  tab.key_up("p")
  expect headline(tab) == "Ground is playing"
  tab.press("p")
  tab.press("2")
  wait(4s)
  expect headline(tab) == "Paused" and tab.attribute("Elevator", "aria-valuenow") == "450"
  tab.click("Exit after beat 1")
  tab.press("ctrl+z")
  expect tab.attribute("Exit after beat 1", "aria-pressed") == "false"
}

test "typing a name drives nothing, and the playing music doesn't disturb it" {
  tab = open_tab("/")
  tab.click("Play")
  tab.click("Lift-off, to Storm")
  tab.type("Name", "Swoop")
  for key in ["w", "p", "3"] { tab.press(key) }
  wait(2s)
  tab.press("enter")
  expect tab.is_visible("Swoopwp3, to Storm") and headline(tab) == "Ground is playing"
  expect tab.attribute("Elevator", "aria-valuenow") == "40"
}

test "the help opens and closes" {
  tab = open_tab("/")
  tab.press("?")
  expect tab.is_visible("Record a trip, or save it")
  tab.click("Close")
  expect tab.count(css("dialog")) == 0
}

test "opening the help lets go of a held key" {
  tab = open_tab("/")
  tab.key_down("w")
  wait(525ms)
  tab.press("?")
  tab.key_up("w")
  wait(2s)
  expect tab.attribute("Elevator", "aria-valuenow") == "110"
}
