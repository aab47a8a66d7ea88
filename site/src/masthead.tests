import test_tabs { css, open_tab, wait }
import ./driving { FakeSpeaker, headline }
import ./speaker { Speaker }

with test_tabs, Speaker = FakeSpeaker {}

test "on a phone, a second press where Play was pauses the music" {
  tab = open_tab("/")
  tab.resize(390, 800)
  (play, shaft) = (tab.bounding_box("Play"), tab.bounding_box(css(".shaft")))
  for expected in ["Ground is playing", "Paused"] {
    tab.point_at(css("main"), play.x + play.width / 2.0, play.y + play.height / 2.0)
    tab.pointer_down()
    tab.pointer_up()
    wait(200ms)
    expect headline(tab) == expected and tab.is_visible("Record a trip")
    expect tab.bounding_box(css(".shaft")) == shaft
  }
}
