// Helpers for the page tests.
import test_tabs { BrowserTab, css, wait }

pub fn headline(tab: BrowserTab) -> Text { tab.texts(css(".conductor h2")).join("") }

pub fn detail(tab: BrowserTab) -> Text { tab.texts(css(".conductor hgroup p")).join("") }

pub fn beat_count(tab: BrowserTab) -> Int {
  tab.texts(css("#beat-count")).join("").to_int() else panic("the beat count is a number")
}

pub fn wait_for_beat(tab: BrowserTab, count: Int) {
  while beat_count(tab) < count { wait(100ms) }
  expect beat_count(tab) == count
}
