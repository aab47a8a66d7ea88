// The changes that someone can make to a score.
import ./phrase { Beat, Phrase }
import ./place { Place }
import ./score { Band, Link, Score }

// A loop or a link, as the editor names it.
pub type Part = band_loop(Band) | link(id: Int)

pub fn part_at(place: Place) -> Part {
  match place {
    :in_loop(band, _) => :band_loop(band)
    :in_link(link, _) => :link(link.id)
  }
}

pub fn find_link(score: Score, id: Int) -> edit Link? {
  score.links[try score.links.find_where(link => link.id == id)]
}

pub fn find_phrase(score: Score, part: Part) -> edit Phrase? {
  match part {
    :band_loop(band) => score.loop_of(band).phrase
    :link(id) => score.links[try score.links.find_where(link => link.id == id)].phrase
  }
}

pub fn toggle_exit(edit score: Score, band: Band, beat: Beat) {
  edit exits = score.loop_of(band).exits
  if exits.has(beat) { exits.retain(exit => exit != beat) } else { exits.push(beat) }
}
