import test_tabs { css, open_tab, wait }
import ./driving { FakeSpeaker, altitude, beat_count, detail, figure, headline, wait_for_beat }
import ./starter { starter_score }
import ./tones { tones_of_beat }

with test_tabs, Speaker = FakeSpeaker {}

test "nothing plays until it's asked to" {
  set_time_limit(120s)
  tab = open_tab("/")
  wait(3s)
  expect headline(tab) == "Take the elevator for a ride" and beat_count(tab) == 1
  tab.click("Play")
  wait(15_100ms)
  expect headline(tab) == "Ground is playing" and beat_count(tab) == 29
}

test "the music follows the elevator, and says when it will get there" {
  tab = open_tab("/")
  tab.click("Play")
  wait_for_beat(tab, 2)
  tab.click("Go to Storm")  // The car takes over three beats, so it misses the first exit.
  wait_for_beat(tab, 6)
  expect headline(tab) == "Leaving Ground in 3 beats"
  expect detail(tab) == "From the exit after beat 8, by Thunderclap. Storm arrives in 5 beats."
  wait_for_beat(tab, 10)
  expect headline(tab) == "Thunderclap is playing"
  expect detail(tab) == "It will finish, whatever the elevator does. Storm arrives in 1 beat."
  wait_for_beat(tab, 11)
  expect headline(tab) == "Storm is playing"
}

test "a link goes on after a reversal, and the way back is planned" {
  tab = open_tab("/")
  tab.press_in("Elevator", "end")
  wait_for_beat(tab, 3)
  expect detail(tab)
    == "From the exit after beat 4, by Lift-off then Cloudbreak. Orbit arrives in 14 beats."
  wait_for_beat(tab, 5)
  tab.press_in("Elevator", "home")
  wait_for_beat(tab, 7)
  expect headline(tab) == "Lift-off is playing"
  expect detail(tab)
    == "It will finish in Storm, and go on by Touchdown. Ground arrives in 10 beats."
}

test "a pause keeps the beat and the link, however the elevator moves" {
  set_time_limit(120s)
  tab = open_tab("/")
  tab.press_in("Elevator", "end")
  wait_for_beat(tab, 6)
  tab.click("Pause")
  tab.click("Go to Ground")
  wait(10s)
  expect headline(tab) == "Paused" and beat_count(tab) == 6
  expect tab.attribute("Elevator", "aria-valuetext") == "503 m, Ground"
  tab.click("Play")
  expect headline(tab) == "Lift-off is playing"
}

test "a held key drives the car until it's let go" {
  tab = open_tab("/")
  tab.key_down("w")
  wait(1025ms)
  tab.key_up("w")
  wait(2s)
  expect altitude(tab) == 180
}

test "the car follows a drag, and not the pointer after that" {
  tab = open_tab("/")
  tab.point_at("Elevator", 100, 500)
  tab.pointer_down()
  tab.point_at("Elevator", 100, 0)
  tab.pointer_up()
  tab.point_at("Elevator", 100, 400)
  wait(2s)
  expect tab.texts(css(".height")) == ["35,786 km"]
}

test "the speaker gets every beat of the route, evenly spaced" {
  set_time_limit(120s)
  tab = open_tab("/")
  tab.press_in("Elevator", "end")
  wait_for_beat(tab, 20)
  score = starter_score
  sections = [
    score.ground.phrase,
    score.links[0].phrase,
    score.storm.phrase,
    score.links[3].phrase,
    score.orbit.phrase,
  ]
  expect Speaker.beats.size == 20
  for i, (tones, time) in Speaker.beats {
    expect tones == tones_of_beat(sections[i / 4], i % 4, 112)
    expect (time - F64(i) * 60.0 / 112.0).abs() < 0.000001
  }
}

test "a new tempo takes over partway through a beat, and the count goes on" {
  tab = open_tab("/")
  tab.type("Tempo", "60")
  tab.click("Play")
  wait(1525ms)
  tab.type("Tempo", "150")
  wait_for_beat(tab, 5)
  expect Speaker.beats.map(beat => beat.1.to_fixed(3))
    == ["0.000", "1.000", "1.700", "2.100", "2.500"]
}

test "the volume reaches the speaker, and is remembered" {
  tab = open_tab("/")
  tab.type("Volume", "50")
  expect Speaker.level == 0.25
  Speaker.level = 1.0
  tab.reload()
  expect Speaker.level == 0.25 and tab.value("Volume") == "50"
}

test "a quick reversal cancels the change, and the log says so" {
  set_time_limit(120s)
  tab = open_tab("/")
  tab.press_in("Elevator", "end")
  wait_for_beat(tab, 3)
  tab.press_in("Elevator", "home")
  wait_for_beat(tab, 20)
  expect headline(tab) == "Ground is playing"
  expect tab.texts(css(".log p")) == [
    "Beat 1 The elevator entered Orbit",
    "Beat 3 The elevator entered Storm",
    "Beat 3 Canceled the change to Storm",
  ]
}

test "the timeline draws the plan, and drops it on a reversal" {
  tab = open_tab("/")
  tab.press_in("Elevator", "end")
  wait_for_beat(tab, 2)
  expect tab.texts(css(".timeline text")) == ["Lift-off", "Cloudbreak"]

  // Beat 5 begins just before tick 43, of the 480 that the chart spans. The link climbs from
  // 150 of the cable's 900 to halfway up.
  expect figure(tab, ".linking.band-storm", "x1") == "9.0"
  expect figure(tab, ".linking.band-storm", "y1") == "83.3"
  expect figure(tab, ".linking.band-storm", "y2") == "50.0"
  expect figure(tab, ".timeline circle:first-of-type", "cx") == "9.0"
  expect figure(tab, ".timeline circle:first-of-type", "cy") == "83.2"  // The link has just begun.
  points = tab.attribute(css(".timeline polyline"), "points") else ""
  expect points.starts_with("0,859 1,789 2,719 ")

  tab.press_in("Elevator", "home")
  wait_for_beat(tab, 4)
  expect tab.texts(css(".timeline text")) == ["✕"] and tab.count(css(".linking")) == 0
}

test "every tab fits a phone" {
  tab = open_tab("/")
  tab.resize(360, 740)
  tab.click("Slingshot, to Orbit")
  for name in ["Waits", "Trips", "Export", "Score"] {
    tab.click(name)
    expect not tab.overflows_horizontally(css("html"))
  }
}

test "the music goes on in a hidden tab" {
  tab = open_tab("/")
  tab.click("Play")
  tab.hide()
  wait(5s)
  tab.show()
  expect beat_count(tab) == 10 and Speaker.beats.size == 10
}

test "the page survives random use" {
  set_time_limit(120s)
  tab = open_tab("/")
  tab.click(each("Score", "Waits", "Trips", "Export"))
  tab.run_random_steps(50)
}

test "the car is drawn on the line between two bands when it's at that height" {
  tab = open_tab("/")
  storm = tab.bounding_box(css(".sky.band-storm"))
  cable = tab.bounding_box("Elevator")
  tab.point_at("Elevator", 150, storm.y - cable.y)
  tab.pointer_down()
  wait(1s)
  expect altitude(tab) is 599 | 600
  expect (tab.attribute(css(".car"), "style") else "").contains("bottom: 66.")
}

test "whatever has a tip takes the focus, or is part of something whose own tip does" {
  tab = open_tab("/")
  tab.click("Lift-off, to Storm")
  tab.click(each("Score", "Waits", "Trips", "Export"))
  stop = ":is(button, [tabindex='0'])[data-tip]"
  expect tab.count(css(stop)) > 0
  expect tab.count(css("[data-tip]")) == tab.count(css("{stop}, {stop} [data-tip]"))
}
