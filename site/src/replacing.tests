// Opening, blanking or restoring never replaces someone's own score unless they agree.
import json
import test_tabs { BrowserTab, css, open_tab, wait }
import ./driving {
  FakeSpeaker, choose, notes_on_grid, open_file, open_with, save_in_another_tab, stored_score,
  wait_for_beat,
}
import ./edits
import ./score { Score }
import ./speaker { Speaker }
import ./starter { starter_score }
import ./tones { tones_of_beat }

with test_tabs, Speaker = FakeSpeaker {}

const mine = Score { ..starter_score, tempo: 90 }
const other_tabs = Score { ..starter_score, tempo: 77 }
const in_file = Score { ..starter_score, tempo: 150 }

const refusal = "The score had changed while the question was open, so it wasn't replaced."

type Command = open | blank | restore

// Returns the score that's meant to take the place of `mine`.
fn give(tab: BrowserTab, command: Command) -> Score {
  match command {
    :open => {
      open_file(tab, json.encode(in_file))
      in_file
    }
    :blank => {
      choose(tab, "Start a blank score")
      edits.blank(mine)
    }
    :restore => {
      choose(tab, "Restore the example")
      starter_score
    }
  }
}

fn questions(tab: BrowserTab) -> List<Text> { tab.texts(css("dialog h2")) }

test "an edited score outlasts Restore the example, Escape and a reload" {
  tab = open_tab("/")
  tab.type("Tempo", "90")
  choose(tab, "Restore the example")
  expect questions(tab).size == 1
  tab.press("escape")
  expect questions(tab).is_empty() and tab.is_focused("More")
  tab.reload()
  expect tab.value("Tempo") == "90"
}

type Meanwhile = nothing | heard_edit | missed_edit

test "a score is lost just when that very score was given up" {
  set_time_limit(120s)
  tab = open_with(mine)
  next = give(tab, Command.all[each(0..Command.all.size)])
  expect stored_score(tab) == mine

  meanwhile = Meanwhile.all[each(0..Meanwhile.all.size)]
  if meanwhile != :nothing {
    save_in_another_tab(tab, other_tabs, is_heard: meanwhile == :heard_edit)
  }

  answer = each("Download it first", "Replace it", "Cancel", "escape", "reload")
  match answer {
    "escape" => tab.press("escape")
    "reload" => tab.reload()
    else => tab.click(answer)
  }

  is_given_up = answer is "Download it first" | "Replace it"
  expect stored_score(tab)
    == if meanwhile != :nothing { other_tabs } else if is_given_up { next } else { mine }
  expect tab.downloads().size == if answer == "Download it first" { 1 } else { 0 }
  expect tab.stored(:local, "trips") is none and questions(tab).is_empty()
  expect tab.has_text(css("body"), "had changed") == (is_given_up and meanwhile != :nothing)
}

test "the question says what will take the score's place, and the focus starts on Cancel" {
  tab = open_with(mine)
  (command, question) = each(
    (Command.open, "Replace your score with the one in mine.json?"),
    (Command.blank, "Replace your score with a blank one?"),
    (Command.restore, "Replace your score with the example?"),
  )
  _ = give(tab, command)
  expect questions(tab) == [question] and tab.is_focused("Cancel")
  expect tab.texts(css("dialog button")) == ["Download it first", "Replace it", "Cancel"]
}

test "a score can be downloaded first, and Undo still brings it back" {
  tab = open_tab("/")
  tab.type("Tempo", "90")
  choose(tab, "Start a blank score")
  tab.click("Download it first")
  expect tab.downloads().map(file => (copy file.name, json.decode<Score>(file.text())))
    == [("space-elevator-score.json", mine)]
  expect notes_on_grid(tab) == 0 and tab.count(css("nav .name")) == 0
  tab.click("Undo")
  expect stored_score(tab) == mine and tab.count(css("nav .name")) == 6
}

test "an answer isn't carried over to the next question" {
  tab = open_with(mine)
  choose(tab, "Start a blank score")
  tab.click("Replace it")
  tab.click("Undo")
  choose(tab, "Start a blank score")
  expect questions(tab).size == 1 and stored_score(tab) == mine
}

test "an answer replaces nothing if another tab has edited the score, even if it undid that" {
  (first, second) = (open_tab("/"), open_tab("/"))
  first.type("Tempo", "90")
  choose(first, "Restore the example")
  second.type("Tempo", "77")
  is_undone = each(false, true)
  if is_undone { second.click("Undo") }
  first.click("Replace it")
  expect first.is_visible(refusal)
  for tab in [first, second] {
    tab.reload()
    expect tab.value("Tempo") == if is_undone { "90" } else { "77" }
  }
}

test "nothing asks before the example is replaced, even if an edit was made and taken back" {
  tab = open_tab("/")
  clicks: List<Text> = each([], ["Exit after beat 4"], ["E4 on beat 1"])
  for target in clicks + clicks { tab.click(target) }
  choose(tab, "Start a blank score")
  expect questions(tab).is_empty() and stored_score(tab) == edits.blank(stored_score(tab))
}

test "a tab that still shows the example doesn't replace work that it hasn't heard of" {
  tab = open_tab("/")
  save_in_another_tab(tab, other_tabs, is_heard: false)
  _ = give(tab, Command.all[each(0..Command.all.size)])
  expect stored_score(tab) == other_tabs
}

test "nothing asks before a score is replaced by itself" {
  tab = open_tab("/")

  // This leaves a gap in the links' ids, which opening the file closes.
  tab.click("Lift-off, to Storm")
  tab.click("Delete this link")
  choose(tab, "Download the score")
  open_file(tab, tab.downloads()[0].body)
  expect questions(tab).is_empty() and tab.is_visible("Opened mine.json.")
  choose(tab, "Start a blank score")
  tab.click("Replace it")
  choose(tab, "Start a blank score")
  expect questions(tab).is_empty() and tab.is_visible("The notes and links are cleared.")
}

test "a file that isn't a score is refused with no question" {
  tab = open_tab("/")
  tab.type("Tempo", "90")
  open_file(tab, "[1]")
  expect tab.is_visible("mine.json isn't a score from this page, so nothing has changed.")
  expect questions(tab).is_empty() and tab.value("Tempo") == "90"
}

test "a link finishes and every beat is played on time, while a question is open or canceled" {
  set_time_limit(120s)
  tab = open_with(mine)
  tab.press_in("Elevator", "end")
  wait_for_beat(tab, 5)
  choose(tab, "Start a blank score")
  for key in ["p", "r", "1"] { tab.press(key) }
  wait_for_beat(tab, each(6, 10))
  tab.click("Cancel")
  wait_for_beat(tab, 12)
  sections = [mine.ground.phrase, mine.links[0].phrase, mine.storm.phrase]
  expect Speaker.beats.size == 12
  for i, (tones, time) in Speaker.beats {
    expect tones == tones_of_beat(sections[i / 4], i % 4, 90)
    expect (time - F64(i) * 60.0 / 90.0).abs() < 0.000001
  }
}

test "the question fits a phone, however long the file's name is" {
  tab = open_with(mine)
  tab.resize(320, 640)
  name = "{"long".repeat(40)}.json"
  tab.add_file(name, "application/json", json.encode(in_file))
  tab.type(css("input[type=file]"), name)
  wait(1s)
  for box in tab.bounding_boxes(css("dialog, dialog button")) {
    expect box.x >= 0.0 and box.x + box.width <= 320.0
  }

  expect not tab.overflows_horizontally(css("dialog"))
}
