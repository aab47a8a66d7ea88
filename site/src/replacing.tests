// Opening, blanking or restoring never replaces someone's own score unless they agree.
import json
import test_tabs { BrowserTab, open_tab }
import ./driving { FakeSpeaker, choose, open_file, open_with }
import ./edits
import ./score { Score }
import ./speaker { Speaker }
import ./starter { starter_score }

with test_tabs, Speaker = FakeSpeaker {}

const mine = Score { ..starter_score, tempo: 90 }
const other_tabs = Score { ..starter_score, tempo: 77 }
const in_file = Score { ..starter_score, tempo: 150 }

type Command = open | blank | restore

// Returns the score that's meant to take the place of `mine`.
fn give(tab: BrowserTab, command: Command) -> Score {
  match command {
    :open => {
      open_file(tab, json.encode(in_file))
      in_file
    }
    :blank => {
      choose(tab, "Start a blank score")
      edits.blank(mine)
    }
    :restore => {
      choose(tab, "Restore the example")
      starter_score
    }
  }
}

fn stored_score(tab: BrowserTab) -> Score {
  json.decode<Score>(tab.stored(:local, "score") else "")
}

test "an edited score outlasts Restore the example, Escape and a reload" {
  tab = open_tab("/")
  tab.type("Tempo", "90")
  choose(tab, "Restore the example")
  tab.press("escape")
  tab.reload()
  expect tab.value("Tempo") == "90"
}

type Meanwhile = nothing | heard_edit | missed_edit

test "a score is lost just when that very score was given up" {
  set_time_limit(120s)
  tab = open_with(mine)
  next = give(tab, Command.all[each(0..Command.all.size)])
  expect stored_score(tab) == mine

  meanwhile = Meanwhile.all[each(0..Meanwhile.all.size)]
  if meanwhile != :nothing {
    tab.store(:local, "score", json.encode(other_tabs), is_heard: meanwhile == :heard_edit)
  }

  answer = each("Download it first", "Replace it", "Cancel", "escape", "reload")
  match answer {
    "escape" => tab.press("escape")
    "reload" => tab.reload()
    else => tab.click(answer)
  }

  is_given_up = answer is "Download it first" | "Replace it"
  expect stored_score(tab)
    == if meanwhile != :nothing { other_tabs } else if is_given_up { next } else { mine }
  expect tab.downloads().size == if answer == "Download it first" { 1 } else { 0 }
  expect tab.stored(:local, "trips") is none
}
