import ./sketches { silent_link, silent_loop }
import ./starter { starter_score }

fn files(score: Score) -> List<Text> { clips_of(score).map(clip => clip.file(score)) }

fn link_files(score: Score) -> List<Text> { files(score).filter(file => file.contains("-to-")) }

fn cuts(ground: Loop) -> Text {
  files(Score { ..starter_score, ground, links: [] })
    .filter(file => file.starts_with("ground"))
    .join(" ")
}

test "a loop is cut after each exit within its length, and at its end" {
  expect cuts(silent_loop(12, [3, 7, 15])) == "ground-1-4.wav ground-5-8.wav ground-9-12.wav"
  expect cuts(silent_loop(16, [])) == "ground-1-16.wav"
  expect cuts(silent_loop(1, [0])) == "ground-1-1.wav"
  expect cuts(silent_loop(5, [3, 0, 3, 1]))
    == "ground-1-1.wav ground-2-2.wav ground-3-4.wav ground-5-5.wav"
}

test "a link that's never chosen is left out, and takes no name from the others" {
  links: List<Link> = [
    silent_link(:ground, :storm, 3),
    silent_link(:ground, :storm, 2),
    silent_link(:ground, :storm, 2),
    silent_link(:storm, :orbit, 1, only_exit: 0),
    silent_link(:orbit, :ground, 1),
  ]
  expect link_files(Score { ..starter_score, links })
    == ["ground-to-storm-ground-to-storm.wav", "orbit-to-ground-orbit-to-ground.wav"]
  expect clips_of(Score { ..starter_score, links })[7].beats == 2
}

test "links with the same name, or with no letters, have files of their own" {
  var score = copy starter_score
  for i, name in ["../Up & Away!", "../Up & Away!", "🚀"] { score.links[i].name = name }
  expect link_files(score)[..3] == [
    "ground-to-storm-up-away.wav",
    "ground-to-storm-up-away--after-beat-8.wav",
    "ground-to-orbit.wav",
  ]
}

test "links whose names differ only in what's dropped or cut have files of their own" {
  (first, second, plain) = each(
    ("Lift-off", "LIFT OFF!", "ground-to-storm-lift-off"),
    ("🚀", "雷", "ground-to-storm"),
    ("{"x".repeat(24)}1", "{"x".repeat(24)}2", "ground-to-storm-{"x".repeat(24)}"),
  )
  var score = copy starter_score
  (score.links[0].name, score.links[1].name) = (first, second)
  expect link_files(score)[..2] == ["{plain}.wav", "{plain}--after-beat-8.wav"]
  score.links.swap(0, 1)
  expect link_files(score)[..2] == ["{plain}.wav", "{plain}--from-any-exit.wav"]
}

test "links between different bands may share a name" {
  var score = copy starter_score
  for i in 1..6 { score.links[i].name = "Go" }
  expect link_files(score)[1..] == [
    "ground-to-storm-go.wav",
    "ground-to-orbit-go.wav",
    "storm-to-orbit-go.wav",
    "storm-to-ground-go.wav",
    "orbit-to-storm-go.wav",
  ]
}

test "deleting a link renames no other, but for a namesake that takes over its plain name" {
  gone = each(0..18)
  var score = sketches.most_clips()
  var expected = link_files(score)

  // Every third link is between the same bands, and they all have one name.
  if gone < 3 { expected[gone + 3] = expected[gone] }
  _ = expected.remove(gone)
  _ = score.links.remove(gone)
  expect link_files(score) == expected
}

test "a name keeps just its ASCII letters and digits" {
  expect slug("Two\nlines\u{a0}B_52") == "two-lines-b-52"
  expect slug("Café İz \u{212a}m") == "caf-z-m"
  expect slug("") == "" and slug("\u{a0}\u{a0}") == ""
}

test "a name is cut to 24 characters once it's joined, less any final hyphen" {
  expect slug("The long way up through the clouds") == "the-long-way-up-through"
  expect slug("x".repeat(100_000)) == "x".repeat(24)
  expect slug("{"!".repeat(30)}a{" ".repeat(30)}b") == "a-b"
}

test "any name's slug is its runs of letters and digits, joined by hyphens and cut to 24" (
  picks: List<u8>,
) {
  pieces = ["Az", "Z", "a09", "longerword", " ", "-", "/", ":", "@", "[", "`", "\{", "é", "\n"]
  chosen = picks.map(pick => pick % pieces.size)
  runs = chosen.map(i => if i < 4 { pieces[i] } else { " " }).join("").lower_ascii()
  joined = runs.words().list().join("-")
  cut = joined.first_bytes(24)
  expect slug(chosen.map(i => pieces[i]).join("")) == (cut.strip_suffix("-") else cut)
}

test "no two clips share a file, even if the links' names are numbers or endings" (
  names: [u8; 18],
) {
  choices: List<Text> = ["", "1", "1 1", "11", "after beat 2", "1--after-beat-2"]
  var score = sketches.most_clips()
  for i, name in names { score.links[i].name = choices[name % choices.size] }
  expect Set.of(files(score)).size == 66
}
