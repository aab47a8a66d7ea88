// Where the music is during one beat, and where it may go on the next.
import ./phrase { Beat, Phrase }
import ./score { Band, Link, Score }

// A link that's playing is a copy, so it finishes even if it's edited or deleted meanwhile.
pub type Place = in_loop(band: Band, beat: Beat) | in_link(link: Link, beat: Beat)

// These are the rules of the page. A loop goes round a beat at a time, and is left only at a marked
// exit, by a link that fits there. A link plays to its end, and lands at the top of its loop.
pub spec fn may_follow(score: Score, now: Place, next: Place) -> Bool {
  match (now, next) {
    (:in_loop(band, beat), :in_loop(next_band, next_beat)) => next_band == band
      and next_beat == if beat + 1 < score.loop_of(band).phrase.beats { beat + 1 } else { 0 }
    (:in_loop(band, beat), :in_link(link, next_beat)) => score.loop_of(band).exits.has(beat)
      and beat < score.loop_of(band).phrase.beats
      and score.links.has(link)
      and link.from == band
      and (link.only_exit is none or link.only_exit == beat)
      and next_beat == 0
    (:in_link(link, beat), :in_link(next_link, next_beat)) =>
      next_link == link and next_beat == beat + 1 and next_beat < link.phrase.beats
    (:in_link(link, beat), :in_loop(next_band, next_beat)) =>
      beat + 1 >= link.phrase.beats and next_band == link.to and next_beat == 0
  }
}

// Whether these places, one for each beat, keep the rules from first to last.
pub spec fn is_playable(score: Score, places: [Place]) -> Bool {
  every i in 1..places.size { may_follow(score, places[i - 1], places[i]) }
}

pub fn Place.is_in(self, band: Band) -> Bool { self is :in_loop(playing, _) and playing == band }

// The band whose loop is playing, or else the one that the link will land in.
pub fn Place.band(self) -> Band {
  match self {
    :in_loop(band, _) => band
    :in_link(link, _) => link.to
  }
}

pub fn Place.beat(self) -> Beat {
  match self {
    :in_loop(_, beat) | :in_link(_, beat) => beat
  }
}

pub fn Place.phrase(self, score: Score) -> read Phrase {
  match self {
    :in_loop(band, _) => score.loop_of(band).phrase
    :in_link(link, _) => link.phrase
  }
}

// The next beat's place, if no exit is taken.
pub fn Place.carry_on(self, score: Score) -> Place {
  claim may_follow(score, self, result)

  match self {
    :in_loop(band, beat) =>
      :in_loop(band, if beat + 1 < score.loop_of(band).phrase.beats { beat + 1 } else { 0 })
    :in_link(link, beat) => if beat + 1 < link.phrase.beats {
      :in_link(copy link, beat + 1)
    } else {
      :in_loop(link.to, 0)
    }
  }
}
