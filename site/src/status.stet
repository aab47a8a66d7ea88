// Puts the music's plan into words.
import ./place { Place }
import ./planner
import ./score { Band, Link, Score }

pub type Mood = settled | waiting | linking | stuck

pub data Status { mood: Mood, headline: Text, detail: Text }

pub fn describe(score: Score, place: Place, target: Band) -> Status {
  route = planner.route(score, place, target) else return stuck(place, target)
  arrival = "{target.label} arrives in {beats(route.size - 1)}."
  if place is :in_link(link, _) {
    return Status {
      mood: :linking,
      headline: "{link.name} is playing",
      detail: "{after_link(link, route)} {arrival}",
    }
  }

  departure = route.find_where(step => step is :in_link(_, _)) else return settled(target)
  Status {
    mood: :waiting,
    headline: "Leaving {place.band().label} in {beats(departure)}",
    detail: "From the exit after beat {route[departure - 1].beat() + 1}, by {links_in(route)}. {arrival}",
  }
}

pub fn beats(count: Int) -> Text { count.with_noun("beat", "beats") }

fn settled(band: Band) -> Status {
  Status {
    mood: :settled,
    headline: "{band.label} is playing",
    detail: "The music is with the elevator. Drive to another band, and it will follow.",
  }
}

fn stuck(place: Place, target: Band) -> Status {
  Status {
    mood: :stuck,
    headline: "No route to {target.label}",
    detail: "No exits and links lead there from {place.band().label}, so its loop will go on.",
  }
}

fn after_link(link: Link, route: [Place]) -> Text {
  rest = links_in(route[1..])
  if rest.is_empty() { return "It will finish, whatever the elevator does." }
  "It will finish in {link.to.label}, and go on by {rest}."
}

fn links_in(route: [Place]) -> Text {
  var names = List<Text>()
  for place in route {
    if place is :in_link(link, 0) { names.push(link.name) }
  }

  names.join(" then ")
}
