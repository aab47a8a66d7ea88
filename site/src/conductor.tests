// Whatever the page says about the music, the grid below it stays where it is.
import json
import test_tabs { BrowserTab, becomes_true, css, open_tab, wait }
import ./driving {
  FakeSpeaker, detail, first_visit, headline, open_page, stored_score, wait_for_beat,
}
import ./phrase { Note }
import ./samples { tour }
import ./score { Link, Score }
import ./sketches { silent_link, silent_loop }
import ./speaker { Speaker }
import ./starter { starter_score }
import ./trip { Trip }

with test_tabs, Speaker = FakeSpeaker {}

fn with_names(score: Score, name: Str) -> Score {
  Score { ..score, links: score.links.map(link => Link { ..link, name }) }
}

// Stops the editor from following the music, and slows the frames so that a long wait is quick.
fn stay_on_ground_loop(tab: BrowserTab) {
  tab.set_frame_rate(4)
  tab.click("Ground loop")
}

// Where the grid is on the page in a window of this width, however far that's scrolled.
data GridCorner { width: Int, x: F64, y: F64 }

fn grid_corners(tab: BrowserTab, widths: [Int]) -> List<GridCorner> {
  widths.map(width => {
    tab.resize(width, 900)
    [page, grid] = tab.bounding_boxes(css("main, .roll")) else panic("there's one of each")
    GridCorner { width, x: grid.x - page.x, y: grid.y - page.y }
  })
}

test "a still click as Lift-off lands writes one note" {
  set_time_limit(120s)
  tab = open_tab("/")
  tab.resize(800, 1000)
  tab.click("Ground loop")
  tab.click("Take the tour")
  wait_for_beat(tab, 20)
  tab.point_at("A5 on beat 2", 5, 5)
  tab.pointer_down()
  wait_for_beat(tab, 21)
  wait(200ms)
  tab.pointer_up()
  expect stored_score(tab).ground.phrase.notes
    == starter_score.ground.phrase.notes + [Note { step: 2, sound: :melody(:a5) }]
}

test "the grid stays put from before the tour until after its end" {
  set_time_limit(600s)
  widths = [320, 768, 800, 820, 880, 1024, 1280]
  score = each(starter_score, with_names(starter_score, "W".repeat(24)))
  tab = open_page(score: json.encode(score), has_touch: each(false, true))
  stay_on_ground_loop(tab)
  at_first = grid_corners(tab, widths)
  tab.click("Take the tour")
  for _ in 0..26 {
    expect grid_corners(tab, widths) == at_first
    wait(2s)
  }

  expect tab.count(css(".program")) == 0 and tab.is_visible("Pause")
}

// These have both sides of each width at which the layout changes.
const many_widths = List.filled_by(9, i => 320 + 20 * i)
  + [350, 351, 381, 481, 560, 760, 761, 800, 880, 1100, 1101, 1270, 1271, 1920]

// From Ground's second beat, the way to Orbit is by three links, and nothing leads back.
fn roundabout() -> Score {
  links = [
    silent_link(:ground, :storm, 1, only_exit: 10),
    silent_link(:storm, :ground, 1),
    silent_link(:ground, :orbit, 8, only_exit: 0),
  ]

  Score {
    tempo: 120,
    ground: silent_loop(16, [0, 10]),
    storm: silent_loop(1, [0]),
    orbit: silent_loop(4, []),
    links: List.filled_by(3, i => Link { ..links[i], id: i + 1 }),
  }
}

// What the panel says is all inside it, and no part lies over another or squeezes out the chart.
fn is_legible(tab: BrowserTab) -> Bool {
  panel = tab.bounding_box(css(".conductor"))
  parts = tab.bounding_boxes(
    css(".conductor :is(.counter, h2, hgroup p, button, .log p, .chart, .legend, .program > span)")
  )

  parts.all(part => part.y >= panel.y and part.y + part.height <= panel.y + panel.height)
    and parts.all(part => parts.count(other => part.overlaps(other)) == 1)
    and not tab.overflows_horizontally(css(".conductor, .conductor :is(h2, hgroup p, .program)"))
    and tab.bounding_box(css(".chart")).height >= 56.0
}

fn expect_steady(tab: BrowserTab, at_first: [GridCorner]) {
  said = "{headline(tab)}. {detail(tab)}"
  for corner in at_first {
    expect (said, grid_corners(tab, [corner.width])[0]) == (said, corner)
    expect (said, corner.width, is_legible(tab)) == (said, corner.width, true)
  }
}

test "in every state of the music, the grid stays put and the panel can be read" {
  set_time_limit(600s)
  (has_touch, word) = each((false, "Far go"), (true, "W"), (false, "﷽"), (true, "界 "))
  (name, trip_name) = (word.repeat(24 / word.utf16_size()), word.repeat(40 / word.utf16_size()))
  tab = open_page(
    score: json.encode(with_names(roundabout(), name.trim())),
    trips: json.encode([Trip { ..tour, name: trip_name }]),
    has_touch: has_touch,
  )
  stay_on_ground_loop(tab)
  at_first = grid_corners(tab, many_widths)
  expect_steady(tab, at_first)

  tab.click("Trips")
  tab.click(css("article [aria-label^=Replay]"))
  tab.click("Score")
  expect headline(tab) == "Ground is playing" and tab.is_visible("Stop the replay")
  expect_steady(tab, at_first)

  wait_for_beat(tab, 2)
  tab.press_in("Elevator", "end")
  expect becomes_true(1s, () => detail(tab).contains("Orbit arrives"))
  expect detail(tab).split_text(" then ").list().size == 3
  expect_steady(tab, at_first)

  for beat in [12, 16] {
    wait_for_beat(tab, beat)
    expect headline(tab) == "{name.trim()} is playing"
    expect_steady(tab, at_first)
  }

  for target in ["Record a trip", "Pause", "Play"] {
    tab.click(target)
    expect_steady(tab, at_first)
  }

  expect becomes_true(5s, () => tab.has_text(css(".program"), "Recording"))
  tab.press_in("Elevator", "home")
  expect becomes_true(1s, () => headline(tab) == "No route to Ground")
  expect_steady(tab, at_first)
}

test "saving a trip doesn't move the grid, though it's the tenth or it ends a warning" {
  set_time_limit(240s)
  nine_trips = json.encode(List.filled_by(9, id => Trip { ..tour, id }))

  // Both tabs then have a badge, so their row wraps at one of these widths.
  widths = List.filled_by(40, i => 320 + 4 * i)
  tab = open_page(score: json.encode(roundabout()), trips: each(nine_trips, "[1"))
  stay_on_ground_loop(tab)
  at_first = grid_corners(tab, widths)
  tab.click("Record a trip")
  wait(1s)
  tab.click("Save the trip")
  expect tab.is_visible("Trip 1 is saved under Trips.")
  expect grid_corners(tab, widths) == at_first
}

test "a still click writes one note, though it ends the warning of a damaged score" {
  tab = open_page(score: "[1")
  at_first = grid_corners(tab, [1280])
  tab.point_at("G5 on beat 2", 5, 5)
  tab.pointer_down()
  wait(200ms)
  tab.pointer_up()
  expect grid_corners(tab, [1280]) == at_first
  expect stored_score(tab).ground.phrase.notes.size == starter_score.ground.phrase.notes.size + 1
}

test "a warning that has ended keeps its room until another tab is chosen" {
  set_time_limit(120s)
  with_no_warning = grid_corners(first_visit(browser: "another"), [1280])
  tab = open_page(score: "[1")
  with_warning = grid_corners(tab, [1280])
  expect tab.texts(css(".alert")).size == 1 and with_warning != with_no_warning
  tab.click("B5 on beat 1")
  expect tab.texts(css(".alert")).is_empty() and grid_corners(tab, [1280]) == with_warning
  tab.click("Waits")
  tab.click("Score")
  expect tab.count(css(".alert")) == 0 and grid_corners(tab, [1280]) == with_no_warning
}
