// Nothing that's made on the page is lost without a word.
import json
import test_tabs { BrowserTab, css, open_tab, wait }
import ./driving { FakeSpeaker, is_on, open_page, save_in_another_tab, stored_score, stored_trips }
import ./samples { sample_trips }
import ./score { Score }
import ./speaker { Speaker }
import ./starter { starter_score }
import ./trip { Trip }

with test_tabs, Speaker = FakeSpeaker {}

test "the browser asks before a recording is left" {
  tab = open_tab("/")
  tab.click("Record a trip")
  wait(2s)
  tab.reload()
  expect tab.browser_messages() == ["Leave site?"]
}

test "the browser asks before an edit that couldn't be saved is left" {
  tab = open_tab("/")
  tab.set_storage_full(true)
  tab.click("Exit after beat 1")
  tab.reload()
  expect tab.browser_messages() == ["Leave site?"]
}

test "the browser asks before a name that's still being typed is left" {
  tab = open_tab("/")
  tab.click("Lift-off, to Storm")
  tab.type("Name", "Swoop")
  tab.reload()
  expect tab.browser_messages() == ["Leave site?"]
}

type Work = set_tempo | add_link | type_link_name | type_trip_name | record

type Ending = leave_at_once | finish | make_room_and_edit

fn perform(tab: BrowserTab, work: Work) {
  match work {
    :set_tempo => tab.type("Tempo", "150")
    :add_link => tab.click("Add a link from Orbit")
    :type_link_name => {
      tab.click("Lift-off, to Storm")
      tab.type("Name", "Swoop")
    }
    :type_trip_name => {
      tab.click("Trips")
      tab.type("Name of Cold feet", "Boss fight")
    }
    :record => {
      tab.click("Record a trip")
      wait(200ms)
    }
  }
}

// Ends any recording and any typing, and returns what the page then shows of the work.
fn finish(tab: BrowserTab) -> List<Text> {
  if tab.is_visible("Save the trip") { tab.click("Save the trip") }
  tab.click("Score")
  written = tab.texts(css("#tempo, .name"))
  tab.click("Trips")
  written + ["{tab.count(css("article"))} trips", tab.value(css("article:last-of-type input"))]
}

test "the browser asks before a reload just when that would lose something" {
  set_time_limit(120s)
  (is_full, work, ending) =
    (each(false, true), Work.all[each(0..Work.all.size)], Ending.all[each(0..Ending.all.size)])
  (staying, leaving) = (open_tab("/", browser: "one"), open_tab("/", browser: "another"))
  for tab in [staying, leaving] {
    tab.set_storage_full(is_full)
    perform(tab, work)
    if ending != :leave_at_once { _ = finish(tab) }
    if ending == :make_room_and_edit {
      tab.set_storage_full(false)
      tab.type("Tempo", "90")
    }
  }

  leaving.reload()
  is_asked = leaving.browser_messages() == ["Leave site?"]
  expect is_asked == (finish(leaving) != finish(staying))
}

test "an edit in a tab that has been asleep doesn't erase what another tab wrote" {
  tab = open_tab("/")
  save_in_another_tab(tab, Score { ..starter_score, tempo: 77 }, is_heard: false)
  tab.click("Exit after beat 1")
  expect tab.is_visible(
    "Another tab had changed the score, so here is its version. Please try again."
  )
  expect tab.value("Tempo") == "77" and tab.is_disabled("Undo")
  tab.click("Exit after beat 1")
  tab.reload()
  expect tab.value("Tempo") == "77" and is_on(tab, "Exit after beat 1")
}

test "edits that couldn't be stored go on adding up, and are stored once there's room" {
  tab = open_tab("/")
  tab.set_storage_full(true)
  for beat in [1, 2] { tab.click("Exit after beat {beat}") }
  tab.set_storage_full(false)
  tab.click("Exit after beat 3")
  tab.reload()
  expect tab.count(css(".exit-line")) == 6
}

test "whatever a tab saves, the work that it hasn't heard of is kept" {
  set_time_limit(120s)
  clicks: List<Text> = each(
    ["B5 on beat 1"],
    ["Add a link from Orbit"],
    ["Lift-off, to Storm", "Delete this link"],
    ["Undo"],
    ["Redo"],
    ["More", "Start a blank score", "Download it first"],
    ["More", "Restore the example", "Replace it"],
    ["Trips", "Delete Cold feet"],
    ["Record a trip", "Save the trip"],
  )

  tab = open_tab("/")
  for target in ["Exit after beat 1", "Exit after beat 2", "Undo"] { tab.click(target) }
  newer_score = Score { ..starter_score, tempo: 77 }
  newer_trip = Trip { ..sample_trips[1], id: 3, name: "Boss fight" }
  save_in_another_tab(tab, newer_score, is_heard: false)
  tab.store(:local, "trips", json.encode(sample_trips + [newer_trip]), is_heard: false)
  for target in clicks {
    tab.click(target)
    wait(200ms)
  }

  expect stored_score(tab) == newer_score
  expect stored_trips(tab).has(newer_trip)
}

test "saved trips that are damaged are reported, and a copy of them is kept" {
  tab = open_page(trips: "[1")
  expect tab.texts(css(".alert"))
    == ["The trips that were saved here couldn't be read, so these are the examples."]
  tab.click("Trips")
  tab.click("Delete Cold feet")
  expect tab.texts(css(".alert")).is_empty() and tab.stored(:local, "trips.unread") == "[1"
}

// This finds the keys by using the page, so it covers one that's added later.
test "whatever work the page stores, it says so if that can't be read back" {
  set_time_limit(120s)
  tab = open_tab("/")
  for work in Work.all {
    perform(tab, work)
    _ = finish(tab)
    tab.click("Score")
  }

  keys = tab.stored_keys(:local)
  expect keys.size >= 2
  for key in keys {
    whole = tab.stored(:local, key) else panic("the key is stored")
    tab.store(:local, key, whole.first_bytes(whole.size - 1))
    tab.reload()
    expect (key, tab.count(css(".alert"))) == (key, 1)
    tab.store(:local, key, whole)
  }
}
