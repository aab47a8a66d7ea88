import test_tabs { css, open_tab, wait }
import ./driving {
  FakeSpeaker, detail, first_visit, headline, is_on, notes_on_grid, open_page, wait_for_beat,
}
import ./speaker { Speaker }
import ./starter { starter_score }
import ./tones { tones_of_beat }

with test_tabs, Speaker = FakeSpeaker {}

test "a new link fills a gap, and the planner takes it" {
  set_time_limit(120s)
  tab = open_tab("/")
  tab.click("Add a link from Orbit")
  expect tab.value("Name") == "Link 7" and tab.value("Leads to") == "ground"
  tab.type("Name", " Free fall ")
  tab.press("enter")
  tab.press_in("Elevator", "end")
  wait_for_beat(tab, 18)
  tab.press_in("Elevator", "home")
  wait_for_beat(tab, 20)
  expect detail(tab) == "From the exit after beat 8, by Free fall. Ground arrives in 7 beats."
}

test "a new link has the first free number, and a run toward the band that has fewest links" {
  tab = first_visit()
  tab.click("Thunderclap, to Storm")
  tab.click("Delete this link")
  for (from, settings, run) in [
    ("Orbit", "Link 2, ground, 2, kalimba", ["G5", "D5", "B4", "G4"]),
    ("Ground", "Link 7, storm, 2, brass", ["G4", "B4", "D5", "G5"]),
  ] {
    tab.click("Add a link from {from}")
    expect ["Name", "Leads to", "Length", "Voice"].map(field => tab.value(field)).join(", ")
      == settings
    expect notes_on_grid(tab) == 4
    for i, beat in ["1", "1½", "2", "2½"] { expect is_on(tab, "{run[i]} on beat {beat}") }
  }
}

test "a blank name is put back" {
  tab = open_tab("/")
  tab.click("Lift-off, to Storm")
  tab.type("Name", " ")
  tab.press("enter")
  expect tab.value("Name") == "Lift-off"
}

test "a link that can't be played, or is never chosen, says why" {
  tab = open_tab("/")
  tab.click("Exit after beat 8")
  tab.click("Thunderclap, to Storm")
  expect tab.texts(css(".trouble"))
    == ["This link can't be played, since Ground has no exit after beat 8."]
  expect tab.texts(css(".unused")) == ["Thunderclap"]
  tab.type("Leaves from", "From any exit")
  expect tab.count(css(".trouble")) == 0 and tab.texts(css(".unused")) == ["Lift-off"]
  tab.click("Lift-off, to Storm")
  expect tab.texts(css(".trouble"))
    == ["This link is never chosen, since another way to Storm is always as soon."]
}

test "a link that's deleted as it plays still finishes" {
  tab = open_tab("/")
  tab.press_in("Elevator", "end")
  wait_for_beat(tab, 5)
  expect tab.value("Name") == "Lift-off"
  tab.click("Delete this link")
  wait_for_beat(tab, 8)
  expect headline(tab) == "Lift-off is playing" and not tab.is_visible("Lift-off, to Storm")
  wait_for_beat(tab, 9)
  expect headline(tab) == "Leaving Storm in 4 beats"
  tab.click("Undo")
  expect tab.is_visible("Lift-off, to Storm")
}

test "a link that's rewritten as it plays, and held by Listen, is heard to its end as it was" {
  set_time_limit(120s)
  tab = open_tab("/")
  tab.press_in("Elevator", "end")
  wait_for_beat(tab, 6)
  tab.type("Length", "1 beat")
  tab.type("Voice", "Bell")
  tab.type("Leads to", "To Orbit")
  tab.click("Listen")
  wait(1s)
  Speaker.beats = []
  tab.click("Play")
  wait_for_beat(tab, 9)
  expect Speaker.beats.map(beat => beat.0)
    == [2, 3].map(beat => tones_of_beat(starter_score.links[0].phrase, beat, 112))
      + [tones_of_beat(starter_score.storm.phrase, 0, 112)]
}

test "the editor follows the music until it's touched" {
  set_time_limit(120s)
  tab = open_tab("/")
  tab.press_in("Elevator", "end")
  wait_for_beat(tab, 9)
  expect tab.is_visible(css("h2", text: "Storm loop"))
  tab.click("B5 on beat 1")
  wait_for_beat(tab, 17)
  expect tab.is_visible(css("h2", text: "Storm loop")) and tab.count(css(".playhead")) == 0
  tab.click("Follow the music")
  expect tab.is_visible(css("h2", text: "Orbit loop")) and tab.count(css(".playhead")) == 1
}

test "undoing a new link takes it off the sheet" {
  tab = open_tab("/")
  tab.click("Add a link from Storm")
  tab.click("Undo")
  expect tab.is_visible(css("h2", text: "Ground loop"))
}

test "links can be added up to the limit" {
  tab = open_tab("/")
  for _ in 0..12 { tab.click("Add a link from Storm") }
  expect tab.is_disabled("Add a link from Ground") and tab.count(css(".name")) == 18
}

test "a link can be heard between the bars around it" {
  tab = open_tab("/")
  tab.click("Thunderclap, to Storm")
  tab.click("Listen")
  wait(2400ms)
  expect tab.count(css(".overlay :first-child.playhead")) == 1
  wait(4s)
  score = starter_score
  expect Speaker.beats.map(beat => beat.0)
    == [4, 5, 6, 7].map(beat => tones_of_beat(score.ground.phrase, beat, 112))
      + [0, 1].map(beat => tones_of_beat(score.links[1].phrase, beat, 112))
      + [0, 1, 2, 3].map(beat => tones_of_beat(score.storm.phrase, beat, 112))
  expect tab.is_visible("Listen") and tab.count(css(".playhead")) == 0
}

test "a link from a loop with no exits says so, and is heard with no bar before it" {
  tab = first_visit()
  for beat in [4, 8, 16] { tab.click("Exit after beat {beat}") }
  tab.click("Lift-off, to Storm")
  expect tab.texts(css(".trouble")) == ["This link can't be played, since Ground has no exits."]
  tab.click("Listen")
  wait(7s)
  expect Speaker.beats.map(beat => beat.0)
    == [0, 1, 2, 3].map(beat => tones_of_beat(starter_score.links[0].phrase, beat, 112))
      + [0, 1, 2, 3].map(beat => tones_of_beat(starter_score.storm.phrase, beat, 112))
}

test "listening and playing never sound together" {
  tab = open_tab("/")
  tab.click("Play")
  tab.click("Listen")
  expect headline(tab) == "Paused" and tab.is_visible("Stop")
  tab.click("Play")
  heard = Speaker.beats.size
  wait_for_beat(tab, 5)
  expect Speaker.beats.size == heard + 4 and tab.is_visible("Listen")
}

test "a link's destination, length and exit all change the route" {
  tab = open_tab("/")
  tab.click("Lift-off, to Storm")
  tab.type("Leads to", "To Orbit")
  tab.type("Length", "3 beats")
  tab.type("Leaves from", "After beat 8 only")
  tab.press_in("Elevator", "end")
  wait_for_beat(tab, 2)
  expect detail(tab) == "From the exit after beat 8, by Lift-off. Orbit arrives in 10 beats."
}

test "on a phone, Stop is just where Listen was" {
  tab = open_page(has_touch: true)
  tab.resize(390, 1800)
  listen = tab.bounding_box("Listen")
  tab.click("Listen")
  expect tab.bounding_box("Stop") == listen
}

test "at any width, a link's Delete button is beside Listen" {
  set_time_limit(120s)
  tab = open_page(has_touch: each(false, true))
  tab.click("Touchdown, to Ground")

  // A step is less than the room that the button takes, and the widths include 768 and 1280.
  for width in 320..=1920 by 32 {
    tab.resize(width, 800)
    [listen, delete] = tab.bounding_boxes(css(".settings button")) else panic("there are two")
    drop = (delete.y + delete.height / 2.0) - (listen.y + listen.height / 2.0)
    gap = delete.x - (listen.x + listen.width)
    is_in_sight = delete.x + delete.width <= F64(width)
    expect (width, drop.abs() < 1.0, 0.0 <= gap <= 8.0, is_in_sight) == (width, true, true, true)
  }
}

test "at 1280 pixels, a link's grid is no lower than a loop's" {
  tab = open_tab("/")
  tab.resize(1280, 800)
  one_row = tab.bounding_box(css(".settings")).height
  for link in ["Touchdown, to Ground", "Slingshot, to Orbit", "Re-entry, to Storm"] {
    tab.click(link)
    expect tab.bounding_box(css(".settings")).height == one_row
  }
}

test "the name's field has the limit that a file's names are cut to" {
  tab = open_tab("/")
  tab.click("Lift-off, to Storm")
  expect tab.attribute("Name", "maxlength") == "24"
}
