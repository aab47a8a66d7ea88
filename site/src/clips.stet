// Cuts a score into clips for a game. The page has nothing to decide until a clip is over.
import ./phrase { Beat, Length }
import ./place { Place }
import ./planner { next_place }
import ./score { Band, Link, Loop, Score }
import ./waits

const max_slug_length = 24

pub data Clip { start: Place, beats: Length }

// The loops' clips come first, by band and beat, and then the links'.
pub fn clips_of(score: Score) -> List<Clip> {
  var clips = List<Clip>()
  for band in Band.all {
    written = score.loop_of(band)
    for beat in 0..written.phrase.beats {
      if beat == 0 or written.has_exit(beat - 1) {
        clips.push(clip_at(score, :in_loop(band, beat)))
      }
    }
  }

  for i, link in score.links {
    if not is_left_out(score, i) { clips.push(clip_at(score, :in_link(link, 0))) }
  }

  clips
}

// Of two links that are alike in every way, the page would only ever choose the first.
pub fn is_left_out(score: Score, position: Int) -> Bool {
  link = score.links[position]
  waits.exit_that_takes(score, link) is none or score.links.find(link) != position
}

pub fn first_clip(score: Score, band: Band) -> Clip { clip_at(score, :in_loop(band, 0)) }

pub fn next_clip(score: Score, clip: Clip, target: Band) -> Clip {
  clip_at(score, next_place(score, clip.place_after(clip.beats - 1), target))
}

// Where the music is once this many of the clip's beats have gone.
pub fn Clip.place_after(self, gone: Int) -> Place {
  match @start {
    :in_loop(band, beat) => :in_loop(band, beat + gone)
    :in_link(link, beat) => :in_link(copy link, beat + gone)
  }
}

fn clip_at(score: Score, start: Place) -> Clip {
  match start {
    :in_loop(band, beat) => Clip { start, beats: beats_until_cut(score.loop_of(band), beat) }
    :in_link(link, _) => Clip { start, beats: link.phrase.beats }
  }
}

fn beats_until_cut(written: Loop, first: Beat) -> Length {
  for beat in first..written.phrase.beats {
    if written.has_exit(beat) { return beat + 1 - first }
  }

  written.phrase.beats - first
}

pub fn Clip.file(self, score: Score) -> Text {
  match @start {
    :in_loop(band, beat) => "{band.name}-{beat + 1}-{beat + @beats}.wav"
    :in_link(link, _) => {
      position = score.links.find(link) else panic("a clip is named by its own score")
      words = slug(link.name)
      if words.is_empty() { "link-{position + 1}.wav" } else { "link-{position + 1}-{words}.wav" }
    }
  }
}

// What's safe of a name on any disk: its runs of ASCII letters and digits, joined by hyphens.
fn slug(name: Str) -> Text {
  var kept = "", is_in_run = false
  for byte in name.bytes {
    if byte is 'A'..='Z' | 'a'..='z' | '0'..='9' {
      kept.push(byte)
      is_in_run = true
    } else if is_in_run {
      kept.push('-')
      is_in_run = false
    }
  }

  cut = kept.first_bytes(max_slug_length)
  (cut.strip_suffix("-") else cut).lower_ascii()
}
