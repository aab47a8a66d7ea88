import test_tabs { BrowserTab, css, open_tab }
import ./cues { example_rows }
import ./driving { FakeSpeaker, first_visit, open_with, rename_link }
import ./score { Link }
import ./sketches
import ./speaker { Speaker }
import ./starter { starter_score }

with test_tabs, Speaker = FakeSpeaker {}

fn rows_shown(tab: BrowserTab) -> List<Text> {
  tab.texts(css(".export tbody :is(th, td)")).chunks(5).map(cells => cells.join(" "))
}

fn warnings(tab: BrowserTab) -> List<Text> { tab.texts(css(".export :is(.verdict, .unused)")) }

test "the tab lists the example's clips, and keeps up with edits" {
  tab = open_tab("/")
  tab.click("Lift-off, to Storm")
  tab.type("Length", "6")
  tab.click("Export")
  expect rows_shown(tab)[0] == "ground-1-4 4 ground-5-8 ground-5-8 ground-5-8"
  tab.click("Undo")
  expect rows_shown(tab) == example_rows and warnings(tab).is_empty()
}

test "deleting a link leaves the other links' clips their names" {
  tab = open_tab("/")
  tab.click("Lift-off, to Storm")
  tab.click("Delete this link")
  tab.click("Export")
  rows = rows_shown(tab)
  expect rows.size == 12 and rows[7..] == example_rows[8..]
  expect rows[2] == "ground-9-16 8 ground-1-4 ground-1-4 ground-to-orbit-slingshot"
}

test "a clip's name follows where its link leads" {
  tab = open_tab("/")
  tab.click("Re-entry, to Storm")
  tab.type("Leads to", "To Ground")
  tab.click("Export")
  rows = rows_shown(tab)
  expect rows[12] == "orbit-to-ground-re-entry 4 ground-1-4 ground-1-4 ground-1-4"
  expect rows[5] == "orbit-1-8 8 orbit-to-ground-re-entry orbit-to-ground-re-entry orbit-9-16"
}

test "a new link's clip has the name that the link comes with" {
  tab = open_tab("/")
  tab.click("Add a link from Orbit")
  tab.click("Export")
  rows = rows_shown(tab)
  expect rows[13..] == ["orbit-to-ground-link-7 2 ground-1-4 ground-1-4 ground-1-4"]
  expect rows[6] == "orbit-9-16 8 orbit-to-ground-link-7 orbit-to-storm-re-entry orbit-1-8"
}

test "two links with one name each have a row, and are each next in their own place" {
  tab = open_tab("/")
  rename_link(tab, "Thunderclap, to Storm", "Lift-off")
  tab.click("Export")
  expect rows_shown(tab)
    == example_rows.map(row => row.replace("thunderclap", "lift-off--after-beat-8"))
}

test "a link that's left out is named" {
  tab = open_tab("/")
  tab.type("Length", "12")
  tab.click("Export")
  expect warnings(tab) == [
    "Slingshot is left out (link 3). This link can't be played, since Ground has no exit after beat 16.",
  ]
  expect rows_shown(tab).size == 12 and rows_shown(tab)[9] == example_rows[10]
}

test "each link from a loop with no exits is left out, for the exit that it lacks" {
  tab = first_visit()
  for beat in [4, 8, 16] { tab.click("Exit after beat {beat}") }
  tab.click("Export")
  expect rows_shown(tab).size == 8
  expect warnings(tab) == [
    "There's no route from Ground to Storm or Orbit.",
    "Lift-off is left out (link 1). This link can't be played, since Ground has no exits.",
    "Thunderclap is left out (link 2). This link can't be played, since Ground has no exit after beat 8.",
    "Slingshot is left out (link 3). This link can't be played, since Ground has no exit after beat 16.",
  ]
}

test "a link that's left out can be told by its number, whatever its name" {
  var score = copy starter_score
  score.links.push(Link { ..score.links[0], id: 7, name: "\u{a0}" })
  score.links.push(score.links[0])
  tab = open_with(score)
  tab.click("Export")
  expect warnings(tab) == [
    "A link with no name is left out (link 7). This link is never chosen, since another way to Storm is always as soon.",
    "Lift-off is left out (link 8). It's the same as an earlier link.",
  ]
}

test "missing routes are given in the report's words" {
  tab = open_tab("/")
  tab.click("Touchdown, to Ground")
  tab.click("Delete this link")
  tab.click("Export")
  expect warnings(tab)
    == ["There's no route from Storm to Ground. There's no route from Orbit to Ground."]
  expect rows_shown(tab)[5] == "orbit-1-8 8 orbit-9-16 orbit-to-storm-re-entry orbit-9-16"
}

test "all of the most clips are listed" {
  tab = open_with(sketches.most_clips())
  tab.click("Export")
  expect rows_shown(tab).size == 66
}

test "long names and warnings fit at any width, and so do the four tabs" {
  var score = sketches.most_clips()
  score.links[2].name = "W".repeat(300)
  score.orbit.exits = []
  tab = open_with(score)
  tab.click("Export")
  for width in [320, 390, 700, 900, 1280] {
    tab.resize(width, 800)
    too_wide = ["html", "[role=tablist]", ".export :has(> table)"].filter(
      part => tab.overflows_horizontally(css(part))
    )
    expect (width, too_wide.join(", ")) == (width, "")
  }
}

test "on a phone, a long name is shown whole wherever it appears" {
  (typed, name) = each(
    ("The long way up to orbit", "storm-to-orbit-the-long-way-up-to-orbit"),
    ("W".repeat(24), "storm-to-orbit-{"w".repeat(24)}"),
  )
  tab = open_tab("/")
  rename_link(tab, "Cloudbreak, to Orbit", typed)
  tab.click("Export")
  tab.resize(320, 800)
  expect rows_shown(tab) == example_rows.map(row => row.replace("storm-to-orbit-cloudbreak", name))
  expect not tab.overflows_horizontally(css("html"))
  expect not tab.overflows_horizontally(css(".export :has(> table)"))

  // These are its own row's heading, and what's next for Orbit after each of Storm's clips.
  for (row, column) in [(11, 1), (4, 5), (5, 5)] {
    cell = css(".export tbody tr:nth-child({row}) > :nth-child({column})", text: name)
    box = tab.bounding_box(cell)
    expect not tab.overflows_horizontally(cell) and box.x >= 0.0 and box.x + box.width <= 320.0
  }
}
