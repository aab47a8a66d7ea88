// Whatever the page says about the music, the grid below it stays where it is.
import json
import test_tabs { BoundingBox, BrowserTab, css, open_blank_tab, open_tab, wait }
import ./driving { FakeSpeaker, stored_score, wait_for_beat }
import ./phrase { Note }
import ./score { Link, Score }
import ./speaker { Speaker }
import ./starter { starter_score }

with test_tabs, Speaker = FakeSpeaker {}

fn with_names(score: Score, name: Str) -> Score {
  Score { ..score, links: score.links.map(link => Link { ..link, name }) }
}

fn open_on(has_touch: Bool, score: Score) -> BrowserTab {
  tab = open_blank_tab()
  if has_touch { tab.add_touch_screen() }
  tab.store(:local, "score", json.encode(score))
  tab.visit("/")
  tab.set_frame_rate(4)
  tab.click("Ground loop")
  tab
}

// Where the grid is on the page at each width, however far that's scrolled.
fn places(tab: BrowserTab, widths: [Int]) -> List<(Int, F64, F64)> {
  widths.map(width => {
    tab.resize(width, 900)
    [page, grid] = tab.bounding_boxes(css("main, .roll")) else panic("there's one of each")
    (width, grid.x - page.x, grid.y - page.y)
  })
}

test "a still click as Lift-off lands writes one note" {
  set_time_limit(120s)
  tab = open_tab("/")
  tab.resize(800, 1000)
  tab.click("Ground loop")
  tab.click("Take the tour")
  wait_for_beat(tab, 20)
  tab.point_at("A5 on beat 2", 5, 5)
  tab.pointer_down()
  wait_for_beat(tab, 21)
  wait(200ms)
  tab.pointer_up()
  expect stored_score(tab).ground.phrase.notes
    == starter_score.ground.phrase.notes + [Note { step: 2, sound: :melody(:a5) }]
}

test "the grid stays put from before the tour until after its end" {
  set_time_limit(600s)
  widths = [320, 768, 800, 820, 880, 1024, 1280]
  tab = open_on(each(false, true), each(starter_score, with_names(starter_score, "W".repeat(24))))
  at_first = places(tab, widths)
  tab.click("Take the tour")
  for _ in 0..26 {
    expect places(tab, widths) == at_first
    wait(2s)
  }

  expect tab.count(css(".program")) == 0 and tab.is_visible("Pause")
}
