// Opening, blanking or restoring never replaces someone's own score unless they agree.
import test_tabs { open_tab }
import ./driving { FakeSpeaker, choose }
import ./speaker { Speaker }

with test_tabs, Speaker = FakeSpeaker {}

test "an edited score outlasts Restore the example, Escape and a reload" {
  tab = open_tab("/")
  tab.type("Tempo", "90")
  choose(tab, "Restore the example")
  tab.press("escape")
  tab.reload()
  expect tab.value("Tempo") == "90"
}
