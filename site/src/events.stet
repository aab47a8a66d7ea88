// Picks out the moments of a journey at which something was decided.
import ./journey { Frame }
import ./score { Band }

pub type Event =
  | asked_for(Band)
  | canceled(Band)
  | too_late(link: Text)
  | no_route(Band)
  | began(link: Text)
  | landed(Band)

// The count is the number of the beat.
pub data Entry { tick: Int, count: Int, event: Event }

pub fn entries_between(before: Frame, after: Frame) -> List<Entry> {
  [reaction(before, after), change(before, after)].filter_map(found => found.map(event => Entry {
    tick: after.tick,
    count: after.count,
    event,
  }))
}

pub fn entries_of(frames: [Frame]) -> List<Entry> {
  var entries = List<Entry>()
  for i in 1..frames.size { entries.append(entries_between(frames[i - 1], frames[i])) }
  entries
}

pub fn Event.words(self) -> Text {
  match self {
    :asked_for(band) => "The elevator entered {band.label}"
    :canceled(band) => "Canceled the change to {band.label}"
    :too_late(link) => "Too late to cancel {link}"
    :no_route(band) => "No route to {band.label}"
    :began(link) => "{link} began"
    :landed(band) => "The music landed in {band.label}"
  }
}

// How the music took a move of the elevator, or an edit that cut off its route.
fn reaction(before: Frame, after: Frame) -> Event? {
  target = after.target()
  has_crossed = target != before.target()
  if not after.has_route and (has_crossed or before.has_route) { return :no_route(target) }
  if not has_crossed { return none }
  match before.section {
    :band_loop(band) if band == target and before.has_route => :canceled(before.target())
    :link(name, from, _) if from == target => :too_late(name)
    else => :asked_for(target)
  }
}

fn change(before: Frame, after: Frame) -> Event? {
  if after.section == before.section { return none }
  match after.section {
    :band_loop(band) => :landed(band)
    :link(name, _, _) => :began(name)
  }
}
