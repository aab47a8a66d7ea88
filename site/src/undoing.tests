// Undo reaches every score that was replaced, however much has been written since.
import test_tabs { BrowserTab, css }
import ./driving { FakeSpeaker, choose, is_on, open_my_score, stored_score }
import ./score { Score }
import ./speaker { Speaker }

with test_tabs, Speaker = FakeSpeaker {}

fn stored_ground_notes(tab: BrowserTab) -> Int { stored_score(tab).ground.phrase.notes.size }

fn click_cells(tab: BrowserTab, count: Int) {
  for i in 0..count { tab.click(css("#cell-{i / 32}-{i % 32}")) }
}

// Presses Undo until the score is `wanted`, and returns false if it runs out first.
fn undoes_to(tab: BrowserTab, wanted: Score) -> Bool {
  while stored_score(tab) != wanted {
    if tab.is_disabled("Undo") { return false }
    tab.click("Undo")
  }

  true
}

test "after 500 notes, Undo takes off 200 singly and comes to my score, and Redo leads back" {
  set_time_limit(600s)
  (tab, mine) = open_my_score()
  choose(tab, "Start a blank score")
  tab.click("Replace it")
  click_cells(tab, 500)
  latest = stored_score(tab)
  for presses in 1..=200 {
    tab.click("Undo")
    expect stored_ground_notes(tab) == 500 - presses
  }

  expect undoes_to(tab, mine)
  expect is_on(tab, "B5 on beat 1") and tab.count(css(".name")) == 6
  while tab.is_enabled("Redo") { tab.click("Redo") }
  expect stored_score(tab) == latest and stored_ground_notes(tab) == 500
}

test "Undo comes to each of two replaced scores, past a sweep of the tempo and 250 notes" {
  set_time_limit(600s)
  (tab, mine) = open_my_score()
  choose(tab, "Start a blank score")
  tab.click("Replace it")
  tab.focus("Tempo")
  for (key, steps, tempo) in [("right", 68, "180"), ("left", 120, "60"), ("right", 52, "112")] {
    tab.key_down(key)
    for _ in 1..steps { tab.key_repeat(key) }
    tab.key_up(key)
    expect tab.value("Tempo") == tempo
  }

  tab.click("C5 on beat 2")
  one_note = stored_score(tab)
  expect stored_ground_notes(tab) == 1 and one_note.tempo == 112
  choose(tab, "Restore the example")
  tab.click("Replace it")
  click_cells(tab, 250)
  expect undoes_to(tab, one_note)
  expect undoes_to(tab, mine)
}

test "a replaced score outlasts an edit to one that came before it" {
  (tab, mine) = open_my_score()
  choose(tab, "Start a blank score")
  tab.click("Replace it")
  tab.click("C5 on beat 2")
  one_note = stored_score(tab)
  choose(tab, "Restore the example")
  tab.click("Replace it")
  expect undoes_to(tab, mine)
  tab.click("A5 on beat 2")
  expect tab.is_disabled("Redo")
  tab.click("Undo")
  expect stored_score(tab) == mine
  expect undoes_to(tab, one_note)
}
