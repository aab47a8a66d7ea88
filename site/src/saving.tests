// Nothing that's made on the page is lost without a word.
import test_tabs { open_tab, wait }
import ./driving { FakeSpeaker }
import ./speaker { Speaker }

with test_tabs, Speaker = FakeSpeaker {}

test "the browser asks before a recording is left" {
  tab = open_tab("/")
  tab.click("Record a trip")
  wait(2s)
  tab.reload()
  expect tab.browser_messages() == ["Leave site?"]
}

test "the browser asks before an edit that couldn't be saved is left" {
  tab = open_tab("/")
  tab.set_storage_full(true)
  tab.click("Exit after beat 1")
  tab.reload()
  expect tab.browser_messages() == ["Leave site?"]
}

test "the browser asks before a name that's still being typed is left" {
  tab = open_tab("/")
  tab.click("Lift-off, to Storm")
  tab.type("Name", "Swoop")
  tab.reload()
  expect tab.browser_messages() == ["Leave site?"]
}
