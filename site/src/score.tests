import ./starter { starter_score }

fn exits_of(score: Score, link: Link) -> List<Int> {
  List.filled_by(phrase.max_beats, beat => beat).filter(beat => score.can_leave(link, beat))
}

test "a link leaves from every exit, unless it names one" {
  expect exits_of(starter_score, starter_score.links[0]) == [3, 7, 15]
  expect exits_of(starter_score, starter_score.links[1]) == [7]
}

test "an exit doesn't count once it's unmarked, or past the end of its loop" {
  var score = starter_score
  score.ground.exits = [3, 15]
  score.ground.phrase.beats = 15
  expect exits_of(score, score.links[0]) == [3]
  expect exits_of(score, score.links[1]).is_empty()
}

test "a score reads back from JSON" (score: Score) {
  expect json.try_decode<Score>(json.encode(score)) == score
}
