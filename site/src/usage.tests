import ./sketches { silent_link }
import ./starter { starter_score }

test "each unused link has its own reason, and a repeat is unused only at its later position" {
  var score = copy starter_score
  score.orbit.exits = []
  score.links = [
    silent_link(:ground, :storm, 2),
    silent_link(:ground, :storm, 2),
    silent_link(:ground, :storm, 3),
    silent_link(:ground, :storm, 3),
    silent_link(:storm, :orbit, 1, only_exit: 0),
    silent_link(:orbit, :ground, 1),
  ]
  expected: List<WhyUnused?> = [
    none, :same_as_earlier, :never_sooner, :never_sooner, :exit_missing(0), :no_exits,
  ]
  expect List.filled_by(6, i => why_unused_at(score, i)) == expected
  expect score.links.map(link => is_used(score, link)) == [true, true, false, false, false, false]
}
