import test_tabs { BrowserTab, becomes_true, css, open_tab, wait }
import ./cues { example_rows, rows_of }
import ./driving { FakeSpeaker, choose, open_with, rename_link, save_in_another_tab }
import ./listening
import ./phrase { Note }
import ./sketches
import ./speaker { Speaker }
import ./starter { starter_score }
import ./unpacking { Unpacked, arrival, loudest, samples_of, start_export }

with test_tabs, Speaker = FakeSpeaker {}

fn expect_the_example(zip: Unpacked) {
  sheet = zip.sheet()
  expect sheet.tempo == 112 and rows_of(sheet) == example_rows and zip.score() == starter_score
  expect sheet.start
    == cues.ByBand { ground: "ground-1-4.wav", storm: "storm-1-4.wav", orbit: "orbit-1-8.wav" }
  expect zip.files.keys()
    == sheet.clips.map(cue => copy cue.file)
      + ["cues.json", "space-elevator-score.json", "how-to-play.txt"]
  for cue in sheet.clips {
    expect (cue.beats, zip.length(cue.file)) is (2, 223_650) | (4, 270_900) | (8, 365_400)
    file = zip.file(cue.file)
    expect file.le16(22) == 2 and file.le32(24) == 44_100 and file.le16(34) == 16
  }

  peaks = sheet.clips.map(cue => loudest(samples_of(zip.file(cue.file))))
  expect peaks.max() == 16_000
    and peaks.any(peak => peak < 14_000)
    and peaks.all(peak => peak > 4000)
}

test "the example's ZIP has its clips on one scale, whatever the volume" {
  set_time_limit(120s)
  tab = open_tab("/")
  tab.type("Volume", "0")
  start_export(tab)
  zip = arrival(tab)
  expect_the_example(zip)
  expect zip.file("how-to-play.txt").contains("total_beats * 60 / cues.tempo")
  choose(tab, "Download the score")
  expect zip.file("space-elevator-score.json") == tab.downloads()[1].body
}

test "any name exports, and a clip's length is rounded down" {
  set_time_limit(120s)
  var score = Score { ..starter_score, tempo: 97 }
  names: List<Text> = [
    "../Up & Away!",
    "../Up & Away!",
    "🚀",
    "",
    "\u{a0}",
    "Two\nlines ".repeat(9),
  ]
  for i, name in names { score.links[i].name = name }
  tab = open_with(score)
  start_export(tab)
  zip = arrival(tab)
  expect zip.files.keys()[7..13].map(name => "{name} {zip.length(name)}") == [
    "ground-to-storm-up-away.wav 285513",
    "ground-to-storm-up-away--after-beat-8.wav 230956",
    "ground-to-orbit.wav 394626",
    "storm-to-orbit.wav 285513",
    "storm-to-ground.wav 285513",
    "orbit-to-storm-two-lines-two-lines-two.wav 285513",
  ]
  expect zip.score() == score
}

test "the editor and the ZIP's score keep the links' names as they were typed" {
  set_time_limit(120s)
  tab = open_tab("/")
  rename_link(tab, "Lift-off, to Storm", "../Up & Away!")
  rename_link(tab, "Slingshot, to Orbit", "🚀")
  start_export(tab)
  zip = arrival(tab)
  expect zip.files.keys()[7..10]
    == ["ground-to-storm-up-away.wav", "ground-to-storm-thunderclap.wav", "ground-to-orbit.wav"]
  expect zip.score().links[..3].map(link => copy link.name)
    == ["../Up & Away!", "Thunderclap", "🚀"]
  tab.click("Score")
  expect tab.texts(css(".band-ground .name")) == ["../Up & Away!", "Thunderclap", "🚀"]
}

test "neither a missing route nor a link that's left out stops a download" {
  set_time_limit(120s)
  var score = copy starter_score
  if each(true, false) { score.ground.phrase.beats = 12 } else { _ = score.links.remove(4) }
  tab = open_with(score)
  start_export(tab)
  zip = arrival(tab)
  expect zip.files.size == 12 + 3 and zip.sheet() == cues.sheet_of(score) and zip.score() == score
  expect zip.sheet().clips.all(cue => zip.files.has(cue.file))
}

// Mixes these clips as a game would, each from the total of beats before it.
fn played_in_turn(zip: Unpacked, names: [Str]) -> List<Int> {
  sheet = zip.sheet()
  var mix = List<Int>(), beats = 0
  for name in names {
    cue = sheet.clips.first_where(one => one.file == "{name}.wav") else panic("it's a clip")
    start = 2 * (beats * 60 * 44_100 / sheet.tempo)
    samples = samples_of(zip.file(cue.file))
    mix.grow_by(start + samples.size - mix.size, 0)
    for i, sample in samples { mix[start + i] += sample }
    beats += cue.beats
  }

  mix
}

// The most that a mix differs from a trip's sound, once that's on the mix's scale.
fn largest_difference(mix: [Int], trip: [Int]) -> Int {
  expect mix.size == trip.size
  (mix_peak, trip_peak) = (loudest(mix), loudest(trip))
  loudest(List.filled_by(mix.size, i => mix[i] - trip[i] * mix_peak / trip_peak))
}

test "a loop that's cut in the middle of a chord still sounds like one pass of it" {
  set_time_limit(120s)
  var score = copy starter_score
  score.ground.exits.push(1)
  trip = listening.download_trip(score, [(:ground, 170)])
  tab = open_with(score, browser: "another")
  start_export(tab)
  mix = played_in_turn(arrival(tab), ["ground-1-2", "ground-3-4", "ground-5-8", "ground-9-16"])
  expect largest_difference(mix, samples_of(trip.body)) <= 3
}

test "a loop that's cut anywhere sounds like one pass, though its beats aren't whole samples" {
  set_time_limit(120s)
  var score = Score { ..starter_score, tempo: 97, links: [] }
  score.ground.exits = [0, 2, 10, 12, 14]
  trip = listening.download_trip(score, [(:ground, 195)])
  tab = open_with(score, browser: "another")
  start_export(tab)
  names: List<Str> = [
    "ground-1-1", "ground-2-3", "ground-4-11", "ground-12-13", "ground-14-15", "ground-16-16",
  ]
  expect largest_difference(played_in_turn(arrival(tab), names), samples_of(trip.body)) <= 3
}

test "a clip starts on its first beat, and has only its own beats' notes" {
  set_time_limit(120s)
  var score = Score {
    ..sketches.steady_score,
    ground: sketches.silent_loop(3, [0, 1]),
    links: [sketches.silent_link(:ground, :storm, 14)],
  }

  score.ground.phrase.notes = [Note { step: 2, sound: :melody(:a5) }]
  score.links[0].phrase.notes = [Note { step: 26, sound: :melody(:a5) }]
  tab = open_with(score)
  start_export(tab)
  zip = arrival(tab)
  names = [
    "ground-1-1.wav", "ground-2-2.wav", "ground-3-3.wav", "ground-to-storm-ground-to-storm.wav",
  ]
  first_heard = names.map(
    name => List
      .filled_by(zip.length(name) / 882, i => i * 20)
      .first_where(
        ms => listening.strength(listening.excerpt(zip.file(name), F64(ms) / 1000.0, 0.019), 880.0)
          > 200.0
      )
  )
  expect first_heard == [none, 0, none, 6500]
}

fn status(tab: BrowserTab) -> Text { tab.texts(css(".export .controls p")).join("") }

test "edits during an export don't reach the ZIP, and the music goes on" {
  set_time_limit(120s)
  tab = open_tab("/")
  tab.click("Play")
  start_export(tab)
  tab.type("Tempo", "90")
  tab.click("Score")
  tab.click("Slingshot, to Orbit")
  tab.click("Delete this link")
  expect becomes_true(10s, () => tab.texts(css("[role=tab] .badge")).has("5/13"))
  expect tab.downloads().is_empty()
  expect_the_example(arrival(tab))
  driving.wait_for_beat(tab, 4)
  expect Speaker.beats.size == 4
  tab.click("Export")
  expect tab.count(css(".export tbody tr")) == 12 and tab.downloads().size == 1
  expect status(tab) == "Exported 13 clips in space-elevator-music.zip."
}

test "another tab's edits during an export don't reach the ZIP" {
  set_time_limit(120s)
  tab = open_tab("/")
  start_export(tab)
  save_in_another_tab(tab, Score { ..starter_score, tempo: 60, links: [] })
  expect tab.count(css(".export tbody tr")) == 7 and tab.downloads().is_empty()
  expect_the_example(arrival(tab))
}

test "after Cancel at any stage, only the next export arrives" {
  set_time_limit(120s)
  tab = open_tab("/")
  start_export(tab)
  done = each(0, 5, 13)
  expect becomes_true(10s, () => status(tab) == "{done} of 13 clips done")
  tab.click("Cancel")
  expect status(tab) == "The export was canceled, so nothing was downloaded."
  expect tab.is_focused("Download for a game") and not tab.is_visible("Cancel")
  tab.type("Tempo", "120")
  tab.click("Download for a game")
  expect status(tab) == "0 of 13 clips done"
  wait(10s)
  zip = arrival(tab)
  expect zip.sheet().tempo == 120 and zip.length("ground-1-4.wav") == 264_600
}

test "a second press starts no export, and one changes neither the score, the trips nor Undo" {
  set_time_limit(120s)
  tab = open_tab("/")
  tab.click("Exit after beat 1")
  tab.click("Undo")
  saved = (tab.stored(:local, "score"), tab.stored(:local, "trips"))
  start_export(tab)
  expect becomes_true(10s, () => status(tab) == "5 of 13 clips done")
  tab.press_in("Download for a game", "enter")
  expect status(tab) == "5 of 13 clips done"
  wait(10s)
  expect arrival(tab).files.size == 16
  expect (tab.stored(:local, "score"), tab.stored(:local, "trips")) == saved
  expect tab.is_disabled("Undo") and not tab.is_disabled("Redo")
}
