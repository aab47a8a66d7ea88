// Follows the example in README.md. If this has to change, so does that.
import test_tabs { becomes_true, css }
import ./driving { FakeSpeaker, first_visit, headline }
import ./speaker { Speaker }
import ./unpacking { arrival }

with test_tabs, Speaker = FakeSpeaker {}

test "the README's example shortens the longest wait, and gives a ZIP with the new clips" {
  set_time_limit(120s)
  tab = first_visit()
  tab.click("Go to Storm")
  expect becomes_true(7s, () => headline(tab) == "Storm is playing")

  tab.click("Waits")
  expect tab.texts(css(".verdict")) == [
    "Every band has a route. The longest possible wait is 28 beats, or 15.0 s, from Orbit to Ground.",
  ]

  for target in ["Score", "Orbit loop", "Exit after beat 4", "Waits"] { tab.click(target) }
  expect tab.texts(css(".verdict strong")) == ["24 beats, or 12.9 s"]

  tab.click("Export")
  clips = tab.texts(css(".export tbody tr > :first-child"))
  expect clips.size == 14 and clips[5..8] == ["orbit-1-4", "orbit-5-8", "orbit-9-16"]

  tab.click("Download for a game")
  expect arrival(tab).files.keys()
    == clips.map(clip => "{clip}.wav")
      + ["cues.json", "space-elevator-score.json", "how-to-play.txt"]
}
