import test_tabs { BrowserTab, css, open_tab, role, wait }
import ./driving {
  FakeSpeaker, choose, detail, headline, notes_on_grid, save_in_another_tab, wait_for_beat,
}
import ./sketches { silent_link, silent_loop }
import ./speaker { Speaker }

with test_tabs, Speaker = FakeSpeaker {}

fn open_report() -> BrowserTab {
  tab = open_tab("/")
  tab.type("Tempo", "120")
  tab.click("Waits")
  tab
}

test "the report gives each change's longest wait, and when it comes" {
  tab = open_report()
  expect tab.texts(css(".verdict")) == [
    "Every band has a route. The longest possible wait is 28 beats, or 14.0 s, from Orbit to Ground.",
  ]
  expect tab.texts(css(".change")) == [
    "Ground to Storm", "Ground to Orbit", "Storm to Ground", "Storm to Orbit", "Orbit to Ground",
    "Orbit to Storm",
  ]
  expect tab.texts(css(".longest")) == [
    "12 beats 6.0 s", "20 beats 10.0 s", "12 beats 6.0 s", "12 beats 6.0 s", "28 beats 14.0 s",
    "20 beats 10.0 s",
  ]
  expect tab.texts(css(".moment")) == [
    "As Ground's beat 9 begins",
    "As Touchdown begins",
    "As Lift-off begins",
    "As Lift-off begins",
    "As Slingshot begins",
    "As Slingshot begins",
  ]
  expect tab.texts(css(".bars small"))
    == ["3 to 12", "9 to 16", "5 to 8", "5 to 8", "13 to 20", "5 to 12"]

  // From Ground's fifth beat the wait is 6, on a scale of 28.
  bar = tab.attribute(
    css("tbody tr:has([aria-label='Hear Ground to Storm']) i:nth-child(5)"),
    "style",
  ) else ""
  expect bar.contains("height: 21%")
}

test "a band with no route is flagged, in the direction that lacks one" {
  tab = open_tab("/")
  tab.click("Touchdown, to Ground")
  tab.click("Delete this link")
  expect tab.texts(css("[role=tab] .danger")) == ["2 with no route"]
  tab.click(css("[role=tab]:has(.danger)"))
  expect tab.texts(css(".verdict"))
    == ["There's no route from Storm to Ground. There's no route from Orbit to Ground."]
  expect tab.texts(css(".longest")).map(text => text == "No route")
    == [false, false, true, false, true, false]
}

test "a blank score's verdict has a sentence for each band" {
  tab = open_tab("/")
  choose(tab, "Start a blank score")
  expect tab.count(css("dialog")) == 0 and notes_on_grid(tab) == 0
  tab.click(css("[role=tab]:has(.danger)"))
  expect tab.texts(css(".verdict")) == [
    "There's no route from Ground to Storm or Orbit. "
      + "There's no route from Storm to Ground or Orbit. "
      + "There's no route from Orbit to Ground or Storm.",
  ]
}

test "whichever links there are, the verdict says once where each band can't get to" {
  set_time_limit(120s)
  tab = open_report()
  pairs = Band.all.flat_map(from => Band.all.filter(to => to != from).map(to => (from, to)))
  short = silent_loop(1, [0])
  for bits in 0..64 {
    linked = List.filled_by(6, i => i).filter(i => ((bits >> i) & 1) == 1).map(i => pairs[i])
    links = linked.map(((from, to)) => silent_link(from, to, 1))
    written = Score { tempo: 120, ground: short, storm: short, orbit: short, links }
    save_in_another_tab(tab, written)

    // With three bands, a route is one link or two.
    var sentences = List<Text>()
    for from in Band.all {
      near = Band.all.filter(to => to == from or linked.has((from, to)))
      far = Band.all.filter(to => not near.any(via => via == to or linked.has((via, to))))
      match far {
        [one] => sentences.push("There's no route from {from.label} to {one.label}.")
        [one, other] =>
          sentences.push("There's no route from {from.label} to {one.label} or {other.label}.")
        else => {}
      }
    }

    expect tab.texts(css(".verdict.stuck")).join("") == sentences.join(" ")
  }
}

test "the worst case can be heard" {
  set_time_limit(120s)
  tab = open_report()
  tab.click("Hear Ground to Storm")
  wait_for_beat(tab, 10)
  expect detail(tab) == "From the exit after beat 16, by Lift-off. Storm arrives in 11 beats."
  wait_for_beat(tab, 21)
  expect headline(tab) == "Storm is playing"
}

test "the wait from each beat can be read with the keys alone" {
  tab = open_report()
  tab.press_in("Hear Storm to Ground", "shift+tab")
  wait(1s)
  expect tab.texts(role(:tooltip)) == ["From each beat in turn: 8, 7, 6, 5, 8, 7, 6, 5 beats"]
}
