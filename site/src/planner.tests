import ./sketches { silent_link, silent_loop }
import ./starter { starter_score }

fn links_taken(score: Score, start: Place, target: Band) -> List<Text> {
  var names = List<Text>()
  for place in (route(score, start, target) else []) {
    if place is :in_link(link, 0) { names.push(link.name) }
  }

  names
}

test "the link depends on where the loop has got to" {
  expect links_taken(starter_score, :in_loop(:ground, 0), :storm) == ["Lift-off"]
  expect wait_for(starter_score, :in_loop(:ground, 0), :storm) == 8
  expect links_taken(starter_score, :in_loop(:ground, 4), :storm) == ["Thunderclap"]
  expect wait_for(starter_score, :in_loop(:ground, 4), :storm) == 6
}

test "a route goes through the storm, unless the direct link is sooner" {
  expect links_taken(starter_score, :in_loop(:ground, 3), :orbit) == ["Lift-off", "Cloudbreak"]
  expect wait_for(starter_score, :in_loop(:ground, 3), :orbit) == 13
  expect links_taken(starter_score, :in_loop(:ground, 8), :orbit) == ["Slingshot"]
  expect wait_for(starter_score, :in_loop(:ground, 8), :orbit) == 16
}

test "an exit is passed up when a later one has a much shorter link" {
  score = Score {
    ..starter_score,
    ground: silent_loop(8, [0, 2]),
    links: [silent_link(:ground, :storm, 8, only_exit: 0), silent_link(:ground, :storm, 1)],
  }

  expect next_place(score, :in_loop(:ground, 0), :storm) == :in_link(score.links[1], 0)
  later = Score { ..score, links: [score.links[0], silent_link(:ground, :storm, 1, only_exit: 2)] }
  expect next_place(later, :in_loop(:ground, 0), :storm) == :in_loop(:ground, 1)
}

test "on a tie, the music stays in its loop" {
  score = Score {
    ..starter_score,
    ground: silent_loop(8, [0, 2]),
    links: [silent_link(:ground, :storm, 3), silent_link(:ground, :storm, 1, only_exit: 2)],
  }

  expect next_place(score, :in_loop(:ground, 0), :storm) == :in_loop(:ground, 1)
}

test "a detour back to the top of the loop can beat waiting" {
  score = Score {
    ..starter_score,
    ground: silent_loop(16, [0, 2]),
    storm: silent_loop(4, [0]),
    links: [
      silent_link(:ground, :orbit, 1, only_exit: 0),
      silent_link(:ground, :storm, 1),
      silent_link(:storm, :ground, 1),
    ],
  }

  expect links_taken(score, :in_loop(:ground, 1), :orbit)
    == ["Ground to Storm", "Storm to Ground", "Ground to Orbit"]
  expect wait_for(score, :in_loop(:ground, 1), :orbit) == 7
}

test "with no route, the loop goes on" {
  score = Score { ..starter_score, links: [silent_link(:ground, :storm, 1)] }
  expect route(score, :in_loop(:ground, 3), :orbit) is none
  expect next_place(score, :in_loop(:ground, 3), :orbit) == :in_loop(:ground, 4)
}

test "a link that was deleted still finishes" {
  score = Score { ..starter_score, links: [] }
  lift_off = starter_score.links[0]
  expect next_place(score, :in_link(lift_off, 2), :ground) == :in_link(lift_off, 3)
  expect next_place(score, :in_link(lift_off, 3), :ground) == :in_loop(:storm, 0)
}

test "a loop that was cut short under the playhead goes back to its top" {
  score = Score { ..starter_score, ground: silent_loop(4, [3, 9]) }
  expect next_place(score, :in_loop(:ground, 9), :storm) == :in_loop(:ground, 0)
  expect wait_for(score, :in_loop(:ground, 9), :storm) == 9
}
