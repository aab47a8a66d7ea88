// Which loop or link the editor shows.
import ./audition
import ./edits { Part }
import ./place { Place }
import ./player
import ./studio

// Until a part is chosen, the editor shows whichever is playing.
var chosen: Part? = none

pub live is_following = @chosen is none

// A link can vanish while it's on show, by an undo or from another tab.
pub live part: Part = {
  wanted = @chosen else edits.part_at(player.place)
  is_there = edits.find_phrase(studio.score, wanted) is not none
  if is_there { wanted } else { :band_loop(player.place.band()) }
}

live heard: Place? = if player.is_playing { player.place } else { audition.place }

pub live sounding = @heard.map(place => edits.part_at(place))
pub live playhead: Int? = if @sounding == @part { @heard?.beat() } else { none }

pub fn choose(wanted: Part) { @chosen = wanted }

pub fn stay() { @chosen = @part }

pub fn follow() { @chosen = none }
