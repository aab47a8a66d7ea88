// Plays one loop or link through once, apart from the elevator, for whoever is writing it.
import ./edits { Part }
import ./phrase { beats_per_bar }
import ./place { Place }
import ./player
import ./ride
import ./score { Link, Score }
import ./speaker { Speaker }
import ./studio
import ./tones

var wanted: Part? = none

pub var place: Place? = none
pub live is_running = @wanted is not none

pub fn listen_to(part: Part) {
  if player.is_playing { player.pause() }
  @wanted = part
}

pub fn stop() {
  @wanted = none
  @place = none
}

task give_way_to_the_player {
  run while player.is_playing

  stop()
}

task play_through {
  run while @is_running

  part = @wanted else return
  tempo = studio.score.tempo
  start = Clock.monotonic()
  for i, next in places_to_hear(studio.score, part) {
    @place = next
    beat = tones.tones_of_beat(next.phrase(studio.score), next.beat(), tempo)
    Speaker.play_beat(beat, F64(i) * ride.beat_seconds(tempo))
    await sleep(max(start + 1m * (i + 1) / tempo - Clock.monotonic(), 0ms))
  }

  stop()
}

fn places_to_hear(score: Score, part: Part) -> List<Place> {
  match part {
    :band_loop(band) => played_on(score, :in_loop(band, 0), score.loop_of(band).phrase.beats)
    :link(id) => link_in_context(score, edits.find_link(score, id) else return [])
  }
}

// A link is heard after the bar that leads to its exit, and before the bar that it lands on.
fn link_in_context(score: Score, link: Link) -> List<Place> {
  rest = played_on(score, :in_link(link, 0), link.phrase.beats + beats_per_bar)
  exit = score.loop_of(link.from).exits.filter(exit => score.can_leave(link, exit)).min()
    else return rest
  first = max(exit + 1 - beats_per_bar, 0)
  played_on(score, :in_loop(link.from, first), exit + 1 - first) + rest
}

fn played_on(score: Score, start: Place, beats: Int) -> List<Place> {
  var places: List<Place> = [start]
  for i in 1..beats { places.push(places[i - 1].carry_on(score)) }
  places
}
