// Runs the guide's own pseudocode, a line at a time, as a game would.
import ./cues { CueSheet }
import ./score { Band }
import ./starter { starter_score }

const guide: Str = embed "how-to-play.txt"
const beat_seconds = 60.0 / 112.0

data Start { file: Text, time: F64, beats: Int }

// A line's depth is how far it's indented.
data Line { depth: Int, words: List<Text> }

fn lines_between(before: Str, after: Str) -> List<Line> {
  rest = guide.cut_text(before).1 else panic("the guide has those words")
  rest.cut_text(after).0.lines().filter(line => not line.is_blank()).map(line => Line {
    depth: line.size - line.trim().size,
    words: line.replace("the time now", "clock").words().list().map(word => Text(word)),
  })
}

const setup = lines_between("In pseudocode:", "  on every frame:")
const every_frame = lines_between("on every frame:", "Things to watch for")

data Game {
  sheet: CueSheet,
  choices: cues.ByBand,
  band: Band = :ground,
  file: Text = "",
  numbers: Map<Text, F64> = Map(),
  starts: List<Start> = [],
}

fn new_game() -> Game {
  sheet = cues.sheet_of(starter_score)
  var game = Game { choices: copy sheet.start, sheet }
  game.numbers["cues.tempo"] = F64(game.sheet.tempo)
  game.run(setup, 0.0)
  game
}

// The words are numbers and names, with a sign between each two.
fn Game.work_out(self, words: [Text]) -> F64 {
  if words.find_last_where(word => word is "+" | "-") is some(at) {
    (left, right) = (@work_out(words[..at]), @work_out(words[at + 1..]))
    return if words[at] == "+" { left + right } else { left - right }
  }

  match words {
    [word] => @numbers.get(word) else word.to_float() else panic("it's a name or a number")
    [.., "*", _] => @work_out(words[..words.size - 2]) * @work_out(words[words.size - 1..])
    [.., "/", _] => @work_out(words[..words.size - 2]) / @work_out(words[words.size - 1..])
    else => panic("it's a sum")
  }
}

fn Game.holds(self, condition: Str) -> Bool {
  words = condition.words().list().map(word => Text(word))
  at = words.find_where(word => word is ">" | ">=") else panic("it's a comparison")
  (left, right) = (@work_out(words[..at]), @work_out(words[at + 1..]))
  left > right or (left == right and words[at] == ">=")
}

fn Game.clip(self) -> read cues.Cue {
  @sheet.clips.first_where(cue => cue.file == @file) else panic("the file is listed")
}

// A sound that's asked for at a time that has passed starts at once.
fn Game.run(edit self, lines: [Line], clock: F64) {
  @numbers["clock"] = clock
  var skipped_depth: Int? = none
  for line in lines {
    if skipped_depth is some(depth) and line.depth > depth { continue }
    skipped_depth = none
    text = line.words.join(" ")
    match text {
      "began = clock, in seconds" => @numbers["began"] = clock
      "choices = cues.start" => @choices = copy @sheet.start
      "choices = clip.next" => @choices = copy @clip().next
      "file = choices[the band that the game is in now]" => @file = @choices.file_for(@band)
      "clip = the entry of cues.clips that has this file" =>
        @numbers["clip.beats"] = F64(@clip().beats)
      else => if text.strip_prefix("if ") is some(condition) {
        if not @holds(condition.replace(":", "")) { skipped_depth = line.depth }
      } else if text.strip_prefix("play file at the time ") is some(rest) {
        time = @work_out(rest.cut(',').0.words().list().map(word => Text(word)))
        @starts.push(Start { file: @file, time: max(time, clock), beats: @clip().beats })
      } else {
        expect line.words[1] == "="
        @numbers[line.words[0]] = @work_out(line.words[2..])
      }
    }
  }
}

fn Game.run_frames(edit self, from_second: Int, to_second: Int) {
  for frame in from_second * 60..to_second * 60 { @run(every_frame, F64(frame) / 60.0) }
}

fn is_near(one: F64, other: F64) -> Bool { (one - other).abs() < 0.000001 }

test "after 30 seconds with no frames, the clip that was due starts alone" {
  (band, first, second) = each(
    (Band.ground, "ground-5-8.wav", "ground-9-16.wav"),
    (Band.storm, "ground-to-storm-lift-off.wav", "storm-1-4.wav"),
  )

  var game = new_game()
  game.run_frames(0, 10)
  game.starts = []
  game.band = band
  game.run_frames(40, 44)
  expect game.starts.size == 2
  expect game.starts.map(start => start.file) == [first, second]
  expect is_near(game.starts[0].time, 40.1)
  expect is_near(game.starts[1].time, 40.1 + 4.0 * beat_seconds)
}

test "with no pause, an hour's clips start right on their beats" {
  set_time_limit(120s)
  var game = new_game(), beats = 0
  game.run_frames(0, 3601)
  for start in game.starts {
    expect is_near(start.time, 0.1 + F64(beats) * beat_seconds)
    beats += start.beats
  }

  last = game.starts[game.starts.size - 1]
  expect beats - last.beats == 6720 and last.file == "ground-1-4.wav"
  expect is_near(last.time - game.starts[0].time, 3600.0)
}

// Each frame has the seconds since the last one. A game can schedule a sound `lead` seconds ahead.
fn expect_in_time(frames: [(F64, Band)], lead: F64) {
  var game = new_game(), clock = 0.0, choices = copy game.sheet.start, end = lead
  if lead == 0.0 { game.numbers["lead"] = 0.0 }
  for (seconds, band) in frames {
    clock += seconds
    game.band = band
    game.starts = []
    game.run(every_frame, clock)
    if game.starts.is_empty() {
      expect clock + lead < end + 0.000001
      continue
    }

    // It joins the last clip exactly if there's still time to, and otherwise it's heard promptly.
    [start] = game.starts else panic("a frame starts one clip at most")
    expect start.time > end - 0.000001 and start.file == choices.file_for(band)
    expect start.time < clock + lead + 0.000001
    if clock < end - 0.000001 { expect is_near(start.time, end) }
    choices = copy game.clip().next
    end = start.time + F64(start.beats) * beat_seconds
  }
}

table Unit  | seconds: F64 {
  hundredth | 0.01
  tenth     | 0.1
  second    | 1.0
  hour      | 3600.0
}

test "however its frames come, a game neither rushes, skips nor holds back a clip" (
  frames: List<(u8, Unit, Band)>,
) {
  spaced = frames.map(((count, unit, band)) => (F64(count) * unit.seconds, band))
  for lead in [0.1, 0.0] { expect_in_time(spaced, lead) }
}

test "a game keeps time after a pause that ends just before or after a clip is due" {
  for hundredths in 200..300 {
    steady = List.filled(300, (1.0 / 60.0, Band.ground))
    frames = [(0.0, Band.ground), (F64(hundredths) / 100.0, Band.ground)] + steady
    for lead in [0.1, 0.0] { expect_in_time(frames, lead) }
  }
}
