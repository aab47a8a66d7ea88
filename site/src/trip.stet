// A trip is a recording of the elevator alone, so it can be played against any version of the
// score.
import json { Json }
import ./elevator { Altitude }
import ./events
import ./journey { Frame }
import ./ride
import ./stretches { Stretch, stretches_of }

pub const max_ticks = 2 * 60_000 / ride.tick_ms

// This is in UTF-16 code units, as the field for the name counts.
pub const max_name_length = 40

// There's an altitude for each tick.
pub type Altitudes = List<Altitude> where 2 <= it.size <= max_ticks + 1

// How the music did on a trip. The wait is in ticks.
pub data Outcome {
  stretches: List<Stretch>,
  links: Int,
  cancellations: Int,
  longest_wait: Int,
  is_wait_unfinished: Bool,
  is_cut_off: Bool,
}

pub data Trip { key id: Int, name: Text, altitudes: Altitudes, recorded: Outcome }

pub Trip is Json

pub fn trip_of(id: Int, name: Text, frames: [Frame]) -> Trip? {
  altitudes = try Altitudes.of(frames.map(frame => frame.altitude))
  Trip { id, name, altitudes, recorded: outcome_of(frames) }
}

pub fn outcome_of(frames: [Frame]) -> Outcome {
  entries = events.entries_of(frames)
  waits = waits_so_far(frames)
  longest_wait = waits.max() else 0
  Outcome {
    stretches: stretches_of(frames),
    links: entries.count(entry => entry.event is :began(_)),
    cancellations: entries.count(entry => entry.event is :canceled(_)),
    longest_wait,
    is_wait_unfinished: longest_wait > 0 and waits.last() == longest_wait,
    is_cut_off: frames.any(frame => not frame.has_route),
  }
}

// For each frame, the ticks that the elevator has spent in its band without that band's music.
fn waits_so_far(frames: [Frame]) -> List<Int> {
  var waits = List<Int>(), waited = 0
  for i, frame in frames {
    if i > 0 and frame.target() != frames[i - 1].target() { waited = 0 }
    waited = if frame.is_in_step() { 0 } else { waited + 1 }
    waits.push(waited)
  }

  waits
}

pub fn free_name(trips: [Trip]) -> Text {
  var number = 1
  while trips.any(trip => trip.name == "Trip {number}") { number += 1 }
  "Trip {number}"
}

pub fn clock_text(ticks: Int) -> Text {
  seconds = ticks * ride.tick_ms / 1000
  "{seconds / 60}:{(seconds % 60).zero_pad(2)}"
}
