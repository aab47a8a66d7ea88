// Puts the music's plan into words.
import ./place { Place }
import ./planner
import ./score { Band, Link, Score }

pub type Mood = settled | waiting | linking | stuck

// A name is a piece by itself, so that the page can shorten it and leave the rest whole.
pub type Piece = words(Text) | name(Text)

pub data Status { mood: Mood, headline: List<Piece>, detail: List<Piece> }

pub fn describe(score: Score, place: Place, target: Band) -> Status {
  route = planner.route(score, place, target) else return stuck(place, target)
  arrival = Piece.words(". {target.label} arrives in {beats(route.size - 1)}.")
  if place is :in_link(link, _) {
    return Status {
      mood: :linking,
      headline: [:name(link.name), :words(" is playing")],
      detail: after_link(link, route) + [arrival],
    }
  }

  departure = route.find_where(step => step is :in_link(_, _)) else return settled(target)
  exit = Piece.words("From the exit after beat {route[departure - 1].beat() + 1}, by ")
  Status {
    mood: :waiting,
    headline: [:words("Leaving {place.band().label} in {beats(departure)}")],
    detail: [exit] + links_in(route) + [arrival],
  }
}

pub fn beats(count: Int) -> Text { count.with_noun("beat", "beats") }

fn settled(band: Band) -> Status {
  Status {
    mood: :settled,
    headline: [:words("{band.label} is playing")],
    detail: [:words("The music is with the elevator. Drive to another band, and it will follow.")],
  }
}

fn stuck(place: Place, target: Band) -> Status {
  Status {
    mood: :stuck,
    headline: [:words("No route to {target.label}")],
    detail: [
      :words("No exits and links lead there from {place.band().label}, so its loop will go on."),
    ],
  }
}

fn after_link(link: Link, route: [Place]) -> List<Piece> {
  rest = links_in(route[1..])
  if rest.is_empty() {
    return [:words("It will finish, whatever the elevator does")]
  }

  [Piece.words("It will finish in {link.to.label}, and go on by ")] + rest
}

fn links_in(route: [Place]) -> List<Piece> {
  var pieces = List<Piece>()
  for place in route {
    :in_link(link, 0) = place else continue
    if not pieces.is_empty() { pieces.push(:words(" then ")) }
    pieces.push(:name(link.name))
  }

  pieces
}
