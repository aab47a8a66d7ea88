import test_tabs { BoundingBox, BrowserTab, css, open_tab, wait }
import ./driving { FakeSpeaker, headline, open_page }
import ./speaker { Speaker }

with test_tabs, Speaker = FakeSpeaker {}

test "on a phone, a second press where Play was pauses the music" {
  tab = open_tab("/")
  tab.resize(390, 800)
  (play, shaft) = (tab.bounding_box("Play"), tab.bounding_box(css(".shaft")))
  for expected in ["Ground is playing", "Paused"] {
    tab.point_at(css("main"), play.x + play.width / 2.0, play.y + play.height / 2.0)
    tab.pointer_down()
    tab.pointer_up()
    wait(200ms)
    expect headline(tab) == expected and tab.is_visible("Record a trip")
    expect tab.bounding_box(css(".shaft")) == shaft
  }
}

// A row can wrap differently over just a few pixels, so the narrow widths are close together.
const widths = List.filled_by(40, i => 320 + 4 * i) + List.filled_by(30, i => 480 + 40 * i)

fn button_and_shaft_boxes(tab: BrowserTab, width: Int) -> List<BoundingBox> {
  tab.resize(width, 800)
  tab.bounding_boxes(css(".masthead button, .shaft"))
}

test "at any width, playing, pausing and recording move no button on top, nor the shaft" {
  set_time_limit(240s)
  tab = open_page(has_touch: each(false, true))
  at_first = widths.map(width => button_and_shaft_boxes(tab, width))
  for target in ["Play", "Record a trip", "Pause", "Save the trip"] {
    tab.click(target)
    wait(600ms)
    for i, width in widths {
      expect (target, width, button_and_shaft_boxes(tab, width))
        == (target, width, copy at_first[i])
    }
  }
}
