// Which links the page uses, and why it never plays the others.
import ./phrase { Beat }
import ./place { Place }
import ./planner { next_place }
import ./score { Band, Link, Score }

pub type WhyUnused = no_exits | exit_missing(Beat) | never_sooner | same_as_earlier

pub fn is_used(score: Score, link: Link) -> Bool {
  // Other claims are stated with this function, so this one says what it means.
  claim result == any exit in 0..score.loop_of(link.from).phrase.beats {
    any target: Band {
      next_place(score, :in_loop(link.from, exit), target) == :in_link(link, 0)
    }
  }

  exit_that_takes(score, link) is not none
}

pub fn why_unused(score: Score, link: Link) -> WhyUnused? {
  if is_used(score, link) { return none }
  if score.loop_of(link.from).exits.any(exit => score.can_leave(link, exit)) {
    return :never_sooner
  }

  if link.only_exit is some(exit) { :exit_missing(exit) } else { :no_exits }
}

// Only their positions tell apart two links that are alike in every way, and the first is chosen.
pub fn why_unused_at(score: Score, position: Int) -> WhyUnused? {
  link = score.links[position]
  if why_unused(score, link) is some(reason) { return reason }
  if score.links.find(link) == position { none } else { :same_as_earlier }
}

pub fn WhyUnused.words(self, link: Link) -> Text {
  match self {
    :no_exits => "This link can't be played, since {link.from.label} has no exits."
    :exit_missing(exit) =>
      "This link can't be played, since {link.from.label} has no exit after beat {exit + 1}."
    :never_sooner =>
      "This link is never chosen, since another way to {link.to.label} is always as soon."
    :same_as_earlier => "It's the same as an earlier link."
  }
}

// The first exit at which the planner chooses this link. It's none if the link is unused.
pub fn exit_that_takes(score: Score, link: Link) -> Beat? {
  claim (result is not none) == any exit in 0..score.loop_of(link.from).phrase.beats {
    any target: Band {
      next_place(score, :in_loop(link.from, exit), target) == :in_link(link, 0)
    }
  }

  claim if result is some(exit) {
    exit < score.loop_of(link.from).phrase.beats
      and next_place(score, :in_loop(link.from, exit), link.to) == :in_link(link, 0)
  } by {
    if result is some(exit) {
      prove every target: Band {
        if next_place(score, :in_loop(link.from, exit), target) == :in_link(link, 0) {
          next_place(score, :in_loop(link.from, exit), link.to) == :in_link(link, 0)
        }
      } by {
        planner.is_chosen_for_its_own_band(score, exit, link, target)
      }
    }
  }

  leaving = Place.in_link(link, 0)
  for exit in 0..score.loop_of(link.from).phrase.beats {
    place = Place.in_loop(link.from, exit)
    if Band.all.any(target => next_place(score, place, target) == leaving) { return exit }
  }

  none
}

// Of the links that leave from the same place for the same band, only one is ever chosen.
pub proof fn one_link_for_each_way(score: Score, one: Link, other: Link) {
  require is_used(score, one) and is_used(score, other)
  require one.from == other.from and one.to == other.to and one.only_exit == other.only_exit
  claim one == other

  if exit_that_takes(score, one) is some(here) and exit_that_takes(score, other) is some(there) {
    planner.goes_before_its_rival(score, here, one, other)
    planner.goes_before_its_rival(score, there, other, one)
  }
}
