import test_tabs { css, open_tab }
import ./driving { FakeSpeaker, choose, notes_on_grid, open_file, open_page, stored_score }
import ./speaker { Speaker }
import ./starter { starter_score }
import ./tones

with test_tabs, Speaker = FakeSpeaker {}

test "a downloaded score opens again, over a blank one" {
  tab = open_tab("/")
  tab.type("Tempo", "90")
  choose(tab, "Download the score")
  choose(tab, "Start a blank score")
  tab.click("Replace it")
  expect notes_on_grid(tab) == 0 and tab.count(css(".no-route")) == 2
  choose(tab, "Restore the example")
  tab.click("Replace it")
  expect tab.texts(css("#tempo")) == ["112 bpm"]
  open_file(tab, tab.downloads()[0].body)
  expect stored_score(tab) == Score { ..starter_score, tempo: 90 }
  tab.click("Undo")
  expect tab.texts(css("#tempo")) == ["112 bpm"]
}

test "a file that isn't a valid score changes nothing" {
  tab = open_tab("/")
  good = json.encode(starter_score)
  bad = each(
    "",
    "[1]",
    good.replace(`"tempo":112`, `"tempo":0`),
    good.replace(`"to":"storm"`, `"to":"ground"`),
  )
  open_file(tab, bad)
  expect tab.is_visible("mine.json isn't a score from this page, so nothing has changed.")
  expect tab.is_disabled("Undo")
}

test "links that share an id in a file can be edited apart" {
  tab = open_tab("/")
  open_file(tab, json.encode(starter_score).replace(`"id":2`, `"id":1`))
  tab.click("Thunderclap, to Storm")
  expect tab.value("Name") == "Thunderclap"
}

test "a saved score that's damaged is reported, and a copy of it is kept" {
  tab = open_page(score: "[1")
  expect tab.texts(css(".alert"))
    == ["The score that was saved here couldn't be read, so this is the example."]
  tab.click("Exit after beat 1")
  expect tab.texts(css(".alert")).is_empty() and tab.stored(:local, "score.unread") == "[1"
}

test "a note or an exit that a file repeats is taken once" {
  tab = open_tab("/")
  var score = Score { ..starter_score, tempo: 90 }
  score.ground.exits.grow_by(50, 3)
  score.ground.phrase.notes.grow_by(50, score.ground.phrase.notes[0])
  open_file(tab, json.encode(score))
  tab.click("Play")
  expect Speaker.beats[0].0.size == tones.tones_of_beat(starter_score.ground.phrase, 0, 90).size
  expect stored_score(tab).ground.exits == [3, 7, 15]
}

test "a link's name in a file is trimmed, cut to the editor's limit, and never blank" {
  tab = open_tab("/")
  var score = copy starter_score
  score.links[0].name = "   "
  score.links[1].name = "  The long way up through the clouds"
  open_file(tab, json.encode(score))
  expect tab.count(css("dialog")) == 0
  expect stored_score(tab).links.map(link => copy link.name)
    == ["Link 1", "The long way up through", "Slingshot", "Cloudbreak", "Touchdown", "Re-entry"]
  expect tab.texts(css(".band-ground > * > .name"))
    == ["Link 1", "The long way up through", "Slingshot"]
}
