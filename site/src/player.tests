import test_tabs { BrowserTab, becomes_true, css, open_tab, wait }
import ./driving {
  FakeSpeaker, altitude, beat_count, headline, open_with, stored_trips, wait_for_beat,
}
import ./score { Band, Link, Score }
import ./sketches { silent_loop }
import ./starter { starter_score }
import ./tones { tones_of_beat }
import ./trip { Trip }

with test_tabs, Speaker = FakeSpeaker {}

fn program_line(tab: BrowserTab) -> List<Text> { tab.texts(css(".program > span")) }

test "what's recorded is what the same score would do again" {
  set_time_limit(120s)
  tab = open_tab("/")
  tab.click("Play")
  wait_for_beat(tab, 3)
  tab.click("Record a trip")
  wait(1s)
  expect beat_count(tab) == 1 and program_line(tab) == ["Recording, 0:00 of at most 2:00"]
  for key in ["end", "home", "end"] {
    tab.press_in("Elevator", key)
    wait(800ms)
  }

  tab.click("Pause")
  wait(3s)
  tab.click("Play")
  wait(7s)
  tab.click("Save the trip")
  expect tab.is_visible("Trip 1 is saved under Trips.") and program_line(tab).is_empty()
  saved = stored_trips(tab)[0]
  expect trip.clock_text(saved.altitudes.size) == "0:09"
  expect saved.recorded.links == 2 and saved.recorded.cancellations == 1
  expect saved.recorded == trip.outcome_of(journey.follow(starter_score, saved.altitudes))
}

test "a recording waits for a link to finish, even from a pause" {
  tab = open_tab("/")
  tab.press_in("Elevator", "end")
  wait_for_beat(tab, 5)
  tab.click("Pause")
  tab.click("Record a trip")
  wait_for_beat(tab, 8)
  expect program_line(tab) == ["Starting once Lift-off has finished"]
  wait(600ms)
  expect beat_count(tab) == 1 and headline(tab) == "Orbit is playing"
  expect Speaker.beats.size == 9
}

test "all of a long link is heard before a recording or a replay, and then its first beat" {
  set_time_limit(120s)
  (beat, is_paused) = each((0, false), (4, true), (6, false), (7, false), (7, true))
  (button, first_loop) = each(("Record a trip", :orbit), ("Replay Cold feet", Band.ground))
  slingshot = starter_score.links[2]
  score = Score {
    ..starter_score,
    tempo: 180,
    ground: silent_loop(2, [1]),
    links: [Link { ..slingshot, only_exit: none }],
  }

  tab = open_with(score)
  tab.click("Trips")
  tab.press_in("Elevator", "end")
  wait_for_beat(tab, 3 + beat)
  if is_paused { tab.click("Pause") }
  tab.click(button)
  expect becomes_true(4s, () => Speaker.beats.size == 11)
  expect Speaker.beats[2..].map(heard => heard.0)
    == List.filled_by(8, i => tones_of_beat(slingshot.phrase, i, 180))
      + [tones_of_beat(score.loop_of(first_loop).phrase, 0, 180)]
  expect beat_count(tab) == 1 and Speaker.beats[10].1 - Speaker.beats[9].1 > 0.333
}

test "a replay that's called off while it waits for a link never begins" {
  tab = open_tab("/")
  tab.click("Trips")
  tab.press_in("Elevator", "end")
  wait_for_beat(tab, 7)
  tab.click("Replay Cold feet")
  tab.click("Stop the replay")
  wait(1800ms)
  expect beat_count(tab) == 10 and program_line(tab).is_empty()
}

test "a recording that's stopped before it begins saves nothing" {
  tab = open_tab("/")
  tab.click("Record a trip")
  tab.click("Save the trip")
  expect tab.is_visible("That trip was too short to keep.")
  tab.click("Record a trip")
  tab.click("Save the trip")
  wait(2s)
  expect stored_trips(tab).is_empty() and program_line(tab).is_empty()
}

test "a recording saves itself at two minutes" {
  set_time_limit(5m)
  tab = open_tab("/")
  tab.click("Record a trip")
  wait(122s)
  expect stored_trips(tab)[0].altitudes.size == 2401 and tab.is_visible("Record a trip")
}

test "taking hold of the elevator ends a replay, and the music goes on" {
  tab = open_tab("/")
  tab.click("Take the tour")
  wait_for_beat(tab, 7)
  expect program_line(tab) == ["Replaying The grand tour, 0:03 of 0:48"]
  tab.press_in("Elevator", "home")
  wait_for_beat(tab, 12)
  expect program_line(tab).is_empty() and altitude(tab) == 0
}

test "taking hold of the elevator calls off a replay that's waiting for a link" {
  tab = open_tab("/")
  tab.click("Trips")
  tab.press_in("Elevator", "end")
  wait_for_beat(tab, 7)
  tab.click("Replay Cold feet")
  tab.press_in("Elevator", "home")
  wait(1800ms)
  expect program_line(tab).is_empty() and altitude(tab) == 0
}

test "letting go of a key doesn't stop a car that has since been called to a band" {
  tab = open_tab("/")
  tab.key_down("w")
  wait(500ms)
  tab.press("2")
  tab.key_up("w")
  wait(3s)
  expect altitude(tab) == 450
}

test "the car goes where it was last sent, whatever came before" {
  set_time_limit(120s)
  tab = open_tab("/")
  tab.click("Trips")
  tab.click(each("Play", "Take the tour"))
  tab.focus("Elevator")
  held = each("w", "s", "up")
  tab.key_down(held)
  if each(false, true) { tab.click(each("Replay Cold feet", "Record a trip")) }
  (key, goal) = each(("1", 150), ("end", 899))
  tab.press_in("Elevator", key)
  tab.key_up(held)
  wait(1500ms)
  expect altitude(tab) == goal
}
