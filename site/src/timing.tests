import ./ride { Ride }
import ./score { Score, Tempo }
import ./starter { starter_score }

// In seconds, when a beat was decided and when it's heard.
data Heard { decided: F64, at: F64 }

// Plays a tick for each of these, with its timer that many milliseconds late. The audio clock
// gains `drift` seconds in a million, or loses them if that's negative.
fn play(tempo: Tempo, lateness: [Int], drift: Int = 0) -> List<Heard> {
  score = Score { ..starter_score, tempo }
  var music = Ride(:ground), due = 0ms, now = 0ms, offset = offset_for(0.0, 0.0, 0.0)
  var beats: List<Heard> = [Heard { decided: 0.0, at: offset }]
  for late in lateness {
    due = due + tick_length
    now = max(now, due) + Duration.from_ms(late)
    due = due + time_lost(now - due)
    if not music.tick(score, :ground) { continue }
    time = F64(music.count - 1) * 60.0 / F64(tempo)
    decided = seconds(now) * (1.0 + F64(drift) / 1_000_000.0)
    offset = offset_for(offset, time, decided)
    beats.push(Heard { decided, at: time + offset })
  }

  beats
}

// How many milliseconds longer than a beat each gap is.
fn delays(tempo: Tempo, beats: [Heard]) -> List<Int> {
  List.filled_by(beats.size - 1, i => {
    delay = beats[i + 1].at - beats[i].at - 60.0 / F64(tempo)
    (delay * 1000.0).round().to_int() else panic("it's a number")
  })
}

fn stall_after(ticks: Int, length: Int) -> List<Int> { List.filled(ticks, 0) + [length] }

test "a short stall just before a beat delays that beat, and doesn't rush the next" {
  expect delays(180, play(180, stall_after(19, 185) + List.filled(20, 0))) == [0, 0, 185, 0, 0, 0]
}

test "the time that a long stall took is never made up" {
  expect delays(120, play(120, stall_after(14, 3000) + List.filled(25, 0))) == [0, 3000, 0, 0]
}

type Calm = Int where 0 <= it <= 30
type Stall = Int where 0 <= it <= 500

test "whatever the stalls, no beat is rushed, scheduled in the past or held back long" (
  tempo: Tempo,
  stalls: List<(Calm, Stall)>,
) {
  beats = play(tempo, stalls.flat_map(((ticks, length)) => stall_after(ticks, length)))
  expect delays(tempo, beats).all(delay => delay >= 0)
  expect beats.all(beat => beat.decided < beat.at < beat.decided + 0.4)
}

test "in an hour with a sound card whose clock is a little slow, no beat comes early" {
  expect delays(180, play(180, List.filled(72_000, 0), drift: -100)).min() == 0
}

type Drift = Int where -200 <= it <= 200

// The time that a slow clock loses has to be made up somewhere, but 15 ms is too little to hear.
test "whatever the drift, no beat is heard to be rushed, and the sound keeps up with the page" (
  tempo: Tempo,
  drift: Drift,
  stall: (Calm, Stall),
) {
  beats = play(tempo, stall_after(stall.0, stall.1) + List.filled(40_000, 0), drift: drift)
  expect delays(tempo, beats).all(delay => delay > -15)
  expect beats.all(beat => beat.decided < beat.at < beat.decided + 0.401)
}
