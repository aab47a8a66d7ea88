import ./place { Place }
import ./planner
import ./sketches { Sketch }
import ./starter { starter_score }
import ./usage

// Each row has a clip, its beats, and what follows it for Ground, Storm and Orbit.
pub const example_rows: List<Text> = [
  "ground-1-4 4 ground-5-8 ground-to-storm-lift-off ground-to-storm-lift-off",
  "ground-5-8 4 ground-9-16 ground-to-storm-thunderclap ground-to-storm-thunderclap",
  "ground-9-16 8 ground-1-4 ground-to-storm-lift-off ground-to-orbit-slingshot",
  "storm-1-4 4 storm-to-ground-touchdown storm-5-8 storm-to-orbit-cloudbreak",
  "storm-5-8 4 storm-to-ground-touchdown storm-1-4 storm-to-orbit-cloudbreak",
  "orbit-1-8 8 orbit-to-storm-re-entry orbit-to-storm-re-entry orbit-9-16",
  "orbit-9-16 8 orbit-to-storm-re-entry orbit-to-storm-re-entry orbit-1-8",
  "ground-to-storm-lift-off 4 storm-1-4 storm-1-4 storm-1-4",
  "ground-to-storm-thunderclap 2 storm-1-4 storm-1-4 storm-1-4",
  "ground-to-orbit-slingshot 8 orbit-1-8 orbit-1-8 orbit-1-8",
  "storm-to-orbit-cloudbreak 4 orbit-1-8 orbit-1-8 orbit-1-8",
  "storm-to-ground-touchdown 4 ground-1-4 ground-1-4 ground-1-4",
  "orbit-to-storm-re-entry 4 storm-1-4 storm-1-4 storm-1-4",
]

pub fn rows_of(sheet: CueSheet) -> List<Text> {
  sheet.clips.map(cue => {
    next = cue.next
    "{cue.file} {cue.beats} {next.ground} {next.storm} {next.orbit}".replace(".wav", "")
  })
}

test "the example's cue sheet has its tempo, where to start, and what follows each clip" {
  sheet = sheet_of(starter_score)
  expect rows_of(sheet) == example_rows
  expect json.encode(sheet).starts_with(
    `{"tempo":112,"start":{"ground":"ground-1-4.wav","storm":"storm-1-4.wav","orbit":"orbit-1-8.wav"},`
      + `"clips":[{"file":"ground-1-4.wav","beats":4,"next":{"ground":"ground-5-8.wav","storm":`
  )
}

test "on a tie, the next clip is the loop's own" {
  var score = copy starter_score
  score.links[0].phrase.beats = 6
  rows = rows_of(sheet_of(score))
  expect rows[0] == "ground-1-4 4 ground-5-8 ground-5-8 ground-5-8"
  expect rows[2] == example_rows[2] and rows.size == 13
}

test "a loop that doesn't end at an exit goes back to its top" {
  var score = copy starter_score
  score.ground.phrase.beats = 12
  rows = rows_of(sheet_of(score))
  expect rows[2] == "ground-9-12 4 ground-1-4 ground-1-4 ground-1-4"
  expect rows.size == 12 and rows[9] == example_rows[10]
}

test "for a band with no route, the loop goes on" {
  var score = copy starter_score
  _ = score.links.remove(4)
  rows = rows_of(sheet_of(score))
  expect rows.size == 12
  expect rows[3] == "storm-1-4 4 storm-5-8 storm-5-8 storm-to-orbit-cloudbreak"
  expect rows[5] == "orbit-1-8 8 orbit-9-16 orbit-to-storm-re-entry orbit-9-16"
}

// The beats that a file's name promises, worked out from the name alone. In a sketch, all the links
// from one band to another have the same name.
fn beats_named(score: Score, file: Str) -> List<Place> {
  stem = file.strip_suffix(".wav") else panic("a clip is a WAV file")
  words = stem.split('-').list()
  numbers = words.filter_map(word => word.to_int())
  band = Band.from_name(words[0]) else panic("a name begins with a band")
  if words[1] != "to" {
    return List.filled_by(numbers[1] - numbers[0] + 1, i => Place.in_loop(band, numbers[0] - 1 + i))
  }

  link = score.links.first_where(
    one => one.from == band
      and one.to.name == words[2]
      and usage.is_used(score, one)
      and (not stem.contains("--") or one.only_exit.map(exit => exit + 1) == numbers.first())
  ) else panic("a link fits the name")
  List.filled_by(link.phrase.beats, beat => Place.in_link(copy link, beat))
}

test "a game that reads cues.json plays the page's beats" (
  sketch: Sketch,
  first: Band,
  stays: List<(Band, sketches.Short)>,
) {
  score = sketch.score()
  sheet = json.decode<CueSheet>(json.encode(sheet_of(score)))
  bands = [first] + stays.flat_map(((band, beats)) => List.filled(beats, band))

  var page: List<Place> = [:in_loop(first, 0)]
  for beat in 1..bands.size {
    page.push(planner.next_place(score, page[beat - 1], bands[beat]))
  }

  var game = List<Place>(), choices = copy sheet.start
  while game.size < bands.size {
    found = sheet.clips.filter(cue => cue.file == choices.file_for(bands[game.size]))
    expect found.size == 1
    heard = beats_named(score, found[0].file)
    expect heard.size == found[0].beats
    game.extend(heard)
    choices = found[0].next
  }

  expect game[..page.size] == page
}
