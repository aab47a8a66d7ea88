// Helpers for the page tests, which open the page, act on it and read it back.
import json
import test_tabs { BrowserTab, css, open_blank_tab, open_tab, wait }
import ./score { Score }
import ./speaker { Speaker }
import ./tones { Tone }
import ./trip { Trip }

// `score` and `trips` are what the browser has stored. They're text, so that they can be damaged.
pub fn open_page(
  score: Text? = none,
  trips: Text? = none,
  has_touch: Bool = false,
  browser: Str = "tab",
) -> BrowserTab {
  tab = open_blank_tab(browser: browser)
  if has_touch { tab.add_touch_screen() }
  tab.store(:local, "score", score)
  tab.store(:local, "trips", trips)
  tab.visit("/")
  tab
}

pub fn open_with(score: Score, browser: Str = "tab") -> BrowserTab {
  open_page(score: json.encode(score), browser: browser)
}

// The window is tall enough to show the whole grid.
pub fn first_visit(browser: Str = "tab") -> BrowserTab {
  tab = open_tab("/", browser: browser)
  tab.resize(1280, 900)
  tab
}

// A first visit, with one note added to the example.
pub fn open_my_score(browser: Str = "tab") -> (BrowserTab, Score) {
  tab = first_visit(browser: browser)
  tab.click("B5 on beat 1")
  (tab, stored_score(tab))
}

pub fn choose(tab: BrowserTab, item: Str) {
  tab.click("More")
  tab.click(item)
}

pub fn rename_link(tab: BrowserTab, link: Str, name: Str) {
  tab.click(link)
  tab.type("Name", name)
  tab.press("enter")
}

pub fn open_file(tab: BrowserTab, contents: [u8]) {
  tab.add_file("mine.json", "application/json", contents)
  tab.type(css("input[type=file]"), "mine.json")
}

pub fn wait_for_beat(tab: BrowserTab, count: Int) {
  while beat_count(tab) < count { wait(100ms) }
  expect beat_count(tab) == count
}

// A tab that's frozen, or kept for the Back button, doesn't hear what other tabs save.
pub fn save_in_another_tab(tab: BrowserTab, score: Score, is_heard: Bool = true) {
  tab.store(:local, "score", json.encode(score), is_heard: is_heard)
}

pub fn stored_score(tab: BrowserTab) -> Score {
  json.decode<Score>(tab.stored(:local, "score") else "")
}

pub fn stored_trips(tab: BrowserTab) -> List<Trip> {
  json.decode<List<Trip>>(tab.stored(:local, "trips") else return [])
}

pub fn headline(tab: BrowserTab) -> Text { tab.texts(css(".conductor h2")).join("") }

pub fn detail(tab: BrowserTab) -> Text { tab.texts(css(".conductor hgroup p")).join("") }

pub fn beat_count(tab: BrowserTab) -> Int {
  tab.texts(css("#beat-count")).join("").to_int() else panic("the beat count is a number")
}

pub fn altitude(tab: BrowserTab) -> Int {
  tab.attribute("Elevator", "aria-valuenow")?.to_int() else panic("the car has an altitude")
}

// Whether a note is written, or an exit is marked.
pub fn is_on(tab: BrowserTab, label: Str) -> Bool {
  pressed = tab.attribute(label, "aria-pressed")
  expect pressed is some("true" | "false")
  pressed == "true"
}

pub fn notes_on_grid(tab: BrowserTab) -> Int { tab.count(css(".cell[aria-pressed=true]")) }

// An attribute of a drawing that's a percentage, to one decimal place.
pub fn figure(tab: BrowserTab, selector: Str, attribute: Str) -> Text {
  text = tab.attribute(css(selector), attribute) else panic("the drawing has that attribute")
  (text.replace("%", "").to_float() else panic("it's a number")).to_fixed(1)
}

pub data FakeSpeaker {
  beats: List<(List<Tone>, F64)> = [],
  notes: List<Tone> = [],
  level: F64 = 1.0,
}

pub FakeSpeaker is Speaker {
  fn play_beat(edit self, tones: List<Tone>, time: F64) { @beats.push((tones, time)) }
  fn play_now(edit self, tones: List<Tone>) { @notes.extend(tones) }
  fn set_volume(edit self, level: F64) { @level = level }
}
