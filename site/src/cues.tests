import ./place { Place }
import ./planner
import ./sketches { Sketch }
import ./starter { starter_score }

// Each row has a clip, its beats, and what follows it for Ground, Storm and Orbit.
pub const example_rows: List<Text> = [
  "ground-1-4 4 ground-5-8 link-1-lift-off link-1-lift-off",
  "ground-5-8 4 ground-9-16 link-2-thunderclap link-2-thunderclap",
  "ground-9-16 8 ground-1-4 link-1-lift-off link-3-slingshot",
  "storm-1-4 4 link-5-touchdown storm-5-8 link-4-cloudbreak",
  "storm-5-8 4 link-5-touchdown storm-1-4 link-4-cloudbreak",
  "orbit-1-8 8 link-6-re-entry link-6-re-entry orbit-9-16",
  "orbit-9-16 8 link-6-re-entry link-6-re-entry orbit-1-8",
  "link-1-lift-off 4 storm-1-4 storm-1-4 storm-1-4",
  "link-2-thunderclap 2 storm-1-4 storm-1-4 storm-1-4",
  "link-3-slingshot 8 orbit-1-8 orbit-1-8 orbit-1-8",
  "link-4-cloudbreak 4 orbit-1-8 orbit-1-8 orbit-1-8",
  "link-5-touchdown 4 ground-1-4 ground-1-4 ground-1-4",
  "link-6-re-entry 4 storm-1-4 storm-1-4 storm-1-4",
]

pub fn rows_of(sheet: CueSheet) -> List<Text> {
  sheet.clips.map(cue => {
    next = cue.next
    "{cue.file} {cue.beats} {next.ground} {next.storm} {next.orbit}".replace(".wav", "")
  })
}

test "the example's cue sheet" {
  sheet = sheet_of(starter_score)
  expect rows_of(sheet) == example_rows
  expect json.encode(sheet).starts_with(
    `{"tempo":112,"start":{"ground":"ground-1-4.wav","storm":"storm-1-4.wav","orbit":"orbit-1-8.wav"},`
      + `"clips":[{"file":"ground-1-4.wav","beats":4,"next":{"ground":"ground-5-8.wav","storm":`
  )
}

test "on a tie, the next clip is the loop's own" {
  var score = copy starter_score
  score.links[0].phrase.beats = 6
  rows = rows_of(sheet_of(score))
  expect rows[0] == "ground-1-4 4 ground-5-8 ground-5-8 ground-5-8"
  expect rows[2] == example_rows[2] and rows.size == 13
}

test "a loop that doesn't end at an exit goes back to its top" {
  var score = copy starter_score
  score.ground.phrase.beats = 12
  rows = rows_of(sheet_of(score))
  expect rows[2] == "ground-9-12 4 ground-1-4 ground-1-4 ground-1-4"
  expect rows.size == 12 and rows[9] == example_rows[10]
}

test "for a band with no route, the loop goes on" {
  var score = copy starter_score
  _ = score.links.remove(4)
  rows = rows_of(sheet_of(score))
  expect rows.size == 12
  expect rows[3] == "storm-1-4 4 storm-5-8 storm-5-8 link-4-cloudbreak"
  expect rows[5] == "orbit-1-8 8 orbit-9-16 link-5-re-entry orbit-9-16"
}

// The beats that a file's name promises, worked out from the name alone.
fn beats_named(score: Score, file: Str) -> List<Place> {
  stem = file.strip_suffix(".wav") else panic("a clip is a WAV file")
  words = stem.split('-').list()
  numbers = words.filter_map(word => word.to_int())
  if Band.from_name(words[0]) is some(band) {
    return List.filled_by(numbers[1] - numbers[0] + 1, i => Place.in_loop(band, numbers[0] - 1 + i))
  }

  link = score.links[numbers[0] - 1]
  List.filled_by(link.phrase.beats, beat => Place.in_link(copy link, beat))
}

test "a game that reads cues.json plays the page's beats" (
  sketch: Sketch,
  first: Band,
  stays: List<(Band, sketches.Short)>,
) {
  score = sketch.score()
  sheet = json.decode<CueSheet>(json.encode(sheet_of(score)))
  bands = [first] + stays.flat_map(((band, beats)) => List.filled(beats, band))

  var page: List<Place> = [:in_loop(first, 0)]
  for beat in 1..bands.size {
    page.push(planner.next_place(score, page[beat - 1], bands[beat]))
  }

  var game = List<Place>(), choices = copy sheet.start
  while game.size < bands.size {
    found = sheet.clips.filter(cue => cue.file == choices.file_for(bands[game.size]))
    expect found.size == 1
    heard = beats_named(score, found[0].file)
    expect heard.size == found[0].beats
    game.extend(heard)
    choices = found[0].next
  }

  expect game[..page.size] == page
}
