import ./sketches { silent_link }
import ./starter { starter_score }
import ./usage

expect waits_by_beat(starter_score, :ground, :storm)
  == [8, 7, 6, 5, 6, 5, 4, 3, 12, 11, 10, 9, 8, 7, 6, 5]

test "the longest wait can come just after an exit has gone by" {
  expect longest_wait(starter_score, :ground, :storm)
    == Worst { place: :in_loop(:ground, 8), beats: 12 }
}

test "the longest wait can come as a link sets off the wrong way" {
  slingshot = starter_score.links[2]
  expect longest_wait(starter_score, :orbit, :ground)
    == Worst { place: :in_link(slingshot, 0), beats: 28 }
}

test "a link that's never chosen doesn't lengthen the wait" {
  slow = silent_link(:storm, :orbit, 16)
  score = Score { ..starter_score, links: starter_score.links + [slow] }
  expect not usage.is_used(score, slow)
  expect longest_wait(score, :orbit, :ground)?.beats == 28
}

test "a loop with no exits is cut off from both the others" {
  var score = starter_score
  score.storm.exits = []
  expect cut_off_from(score, :in_loop(:storm, 0)) == [:ground, :orbit]
  expect cut_off_from(score, :in_loop(:orbit, 0)) == [:ground]
  expect cut_off_from(score, :in_loop(:ground, 0)).is_empty()
  expect longest_wait(score, :orbit, :ground) is none
  expect waits_by_beat(score, :orbit, :ground).is_empty()
}
