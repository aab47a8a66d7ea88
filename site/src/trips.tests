import test_tabs { BrowserTab, css, open_tab, wait }
import ./driving { FakeSpeaker, altitude, figure, first_visit, headline, wait_for_beat }
import ./speaker { Speaker }

with test_tabs, Speaker = FakeSpeaker {}

const first_card = "article:first-of-type"

fn figures(tab: BrowserTab) -> List<Text> { tab.texts(css("{first_card} dd")) }

// At 120 beats a minute, the car enters the storm on tick 4 and orbit on tick 8. The music takes
// Lift-off on tick 40, lands on 80, takes Cloudbreak on 120 and lands on 160. It ends on tick 200.
fn record_a_dash() -> BrowserTab {
  tab = open_tab("/")
  tab.type("Tempo", "120")
  tab.click("Record a trip")
  tab.press_in("Elevator", "end")
  wait(10_025ms)
  tab.click("Save the trip")
  tab.click("Pause")
  tab.click("Trips")
  tab
}

test "a trip's figures and chart follow an edit, beside what was recorded" {
  set_time_limit(120s)
  tab = record_a_dash()
  expect figures(tab) == ["7.6 s", "2", "0"]
  tab.click("Score")
  tab.click("Storm loop")
  tab.click("Exit after beat 2")
  tab.click("Trips")
  expect figures(tab) == ["6.6 s (was 7.6 s)", "2", "0"]
  expect figure(tab, "{first_card} .faded .linking.band-orbit", "x1") == "60.0"
  expect figure(tab, "{first_card} svg:not(.faded) > .linking.band-orbit", "x1") == "50.0"

  tab.click("Replay Trip 1")
  wait_for_beat(tab, 11)
  expect headline(tab) == "Cloudbreak is playing" and tab.count(css(".playhead")) == 1
  wait_for_beat(tab, 23)
  expect tab.count(css(".program")) == 0 and headline(tab) == "Orbit is playing"
}

test "a trip says so when an edit leaves it waiting, or with no route" {
  set_time_limit(120s)
  tab = record_a_dash()
  tab.type("Tempo", "60")
  expect figures(tab) == ["9.7 s or more (was 7.6 s)", "1 (was 2)", "0"]
  tab.click("Score")
  tab.click("Ground loop")
  for beat in [4, 8, 16] { tab.click("Exit after beat {beat}") }
  tab.click("Trips")
  expect figures(tab) == ["no route (was 7.6 s)", "0 (was 2)", "0"]
}

test "a trip can be renamed, deleted and brought back" {
  tab = open_tab("/")
  tab.click("Trips")
  tab.type("Name of Cold feet", "Boss fight")
  tab.press("enter")
  tab.reload()
  tab.click("Trips")
  expect tab.texts(css("article:last-of-type dd"))[1..] == ["2", "2"]
  tab.click("Delete The grand tour")
  tab.click(css(".toast button", text: "Bring it back"))
  expect tab.attribute(css(first_card), "aria-label") == "The grand tour"
  tab.click("Delete The grand tour")
  tab.click("Delete Boss fight")
  expect tab.is_visible("There are no trips yet. Press Record a trip, and drive the elevator.")
}

fn record_briefly(tab: BrowserTab) {
  tab.click("Record a trip")
  wait(2s)
  tab.click("Save the trip")
}

fn trip_names(tab: BrowserTab) -> List<Text> {
  List.filled_by(
    tab.count(css("article")),
    i => tab.value(css("article:nth-of-type({i + 1}) input")),
  )
}

test "a new trip goes first with the lowest free number, and its name can have 40 letters" {
  set_time_limit(120s)
  tab = first_visit()
  tab.click("Trips")
  for _ in 0..2 { record_briefly(tab) }
  tab.click("Delete Trip 1")
  record_briefly(tab)
  expect trip_names(tab) == ["Trip 1", "Trip 2", "The grand tour", "Cold feet"]
  tab.type("Name of Trip 1", "a".repeat(45))
  tab.press("tab")
  tab.reload()
  tab.click("Trips")
  expect trip_names(tab) == ["a".repeat(40), "Trip 2", "The grand tour", "Cold feet"]
}

test "replaying in the middle of a recording saves it first" {
  tab = open_tab("/")
  tab.click("Trips")
  tab.click("Record a trip")
  wait(2s)
  tab.click("Replay Cold feet")
  expect tab.is_visible("Replay Trip 1") and tab.is_visible("Record a trip")
}

test "with no edits, a replay moves and sounds just as the recording did" {
  set_time_limit(120s)
  tab = record_a_dash()
  recorded = Speaker.beats.map(beat => beat.0)
  Speaker.beats = []
  tab.click("Replay Trip 1")
  wait(125ms)
  expect altitude(tab) == 180
  wait(9900ms)
  expect recorded.size == 21 and Speaker.beats.map(beat => beat.0) == recorded
}
