// Cuts a score into clips for a game. The page has nothing to decide until a clip is over.
import ./phrase { Beat, Length }
import ./place { Place }
import ./planner { next_place }
import ./score { Band, Link, Loop, Score }
import ./usage
import ./waits

const max_slug_length = 24

pub data Clip { start: Place, beats: Length }

// A loop's clip runs from one cut to the next. A link's is all of a link that's used.
pub spec fn is_clip(score: Score, clip: Clip) -> Bool {
  match clip.start {
    :in_loop(band, first) => is_cut(score.loop_of(band), first)
      and is_cut(score.loop_of(band), first + clip.beats)
      and every beat in first + 1..first + clip.beats { not is_cut(score.loop_of(band), beat) }
    :in_link(link, first) => first == 0
      and clip.beats == link.phrase.beats
      and score.links.has(link)
      and usage.is_used(score, link)
  }
}

spec fn is_cut(written: Loop, beats_gone: Int) -> Bool {
  beats_gone == 0
    or beats_gone == written.phrase.beats
    or (0 < beats_gone < written.phrase.beats and written.has_exit(beats_gone - 1))
}

// The loops' clips come first, by band and beat, and then the links'.
pub fn clips_of(score: Score) -> List<Clip> {
  claim every clip: Clip { result.has(clip) == is_clip(score, clip) }

  loop_clips(score, :ground)
    + loop_clips(score, :storm)
    + loop_clips(score, :orbit)
    + link_clips(score)
}

fn loop_clips(score: Score, band: Band) -> List<Clip> {
  claim every clip: Clip {
    result.has(clip) == (is_clip(score, clip) and clip.start.is_in(band))
  }

  written = score.loop_of(band)
  var clips = List<Clip>()
  for beat in 0..written.phrase.beats {
    invariant every clip: Clip {
      clips.has(clip)
        == (is_clip(score, clip) and clip.start.is_in(band) and clip.start.beat() < beat)
    }

    if beat == 0 or written.has_exit(beat - 1) { clips.push(clip_at(score, :in_loop(band, beat))) }
  }

  clips
}

fn link_clips(score: Score) -> List<Clip> {
  claim every clip: Clip {
    result.has(clip) == (is_clip(score, clip) and clip.start is :in_link(_, _))
  }

  var clips = List<Clip>()
  for i, link in score.links {
    invariant every clip: Clip {
      clips.has(clip)
        == (is_clip(score, clip) and clip.start is :in_link(seen, _) and score.links[..i].has(seen))
    }

    if usage.why_unused_at(score, i) is none { clips.push(clip_at(score, :in_link(link, 0))) }
  }

  clips
}

pub fn first_clip(score: Score, band: Band) -> Clip {
  claim is_clip(score, result) and result.start == :in_loop(band, 0)

  clip_at(score, :in_loop(band, 0))
}

pub fn next_clip(score: Score, clip: Clip, target: Band) -> Clip {
  claim if is_clip(score, clip) {
    is_clip(score, result)
      and result.start == next_place(score, clip.place_after(clip.beats - 1), target)
  }

  last = clip.place_after(clip.beats - 1)
  proof waits.nothing_else_is_heard(score, last, target)
  clip_at(score, next_place(score, last, target))
}

// Wherever the elevator goes during a clip, the page plays the rest of that clip too. With the
// claims of `first_clip` and `next_clip`, this keeps a game on the page's beat for the whole of any
// drive.
pub proof fn page_plays_on(score: Score, clip: Clip, gone: Int, target: Band) {
  require is_clip(score, clip) and 0 < gone < clip.beats
  claim next_place(score, clip.place_after(gone - 1), target) == clip.place_after(gone)
}

// Where the music is once this many of the clip's beats have gone.
pub fn Clip.place_after(self, gone: Int) -> Place {
  match @start {
    :in_loop(band, beat) => :in_loop(band, beat + gone)
    :in_link(link, beat) => :in_link(copy link, beat + gone)
  }
}

fn clip_at(score: Score, start: Place) -> Clip {
  claim if start is :in_loop(band, beat)
      and beat < score.loop_of(band).phrase.beats
      and is_cut(score.loop_of(band), beat) {
    is_clip(score, result)
  }

  match start {
    :in_loop(band, beat) => Clip { start, beats: beats_until_cut(score.loop_of(band), beat) }
    :in_link(link, _) => Clip { start, beats: link.phrase.beats }
  }
}

fn beats_until_cut(written: Loop, first: Beat) -> Length {
  for beat in first..written.phrase.beats {
    if written.has_exit(beat) { return beat + 1 - first }
  }

  written.phrase.beats - first
}

pub fn Clip.file(self, score: Score) -> Text {
  match @start {
    :in_loop(band, beat) => "{band.name}-{beat + 1}-{beat + @beats}.wav"
    :in_link(link, _) => "{plain_name(link)}{ending(score, link)}.wav"
  }
}

fn plain_name(link: Link) -> Text {
  way = "{link.from.name}-to-{link.to.name}"
  words = slug(link.name)
  if words.is_empty() { way } else { "{way}-{words}" }
}

// Tells a link's clip from an earlier one of the same name. Where they leave from always differs,
// or the page would choose only one of them. No plain name has two hyphens in a row.
fn ending(score: Score, link: Link) -> Text {
  if not is_name_taken(score, link) { return "" }
  link.only_exit.map(exit => "--after-beat-{exit + 1}") else "--from-any-exit"
}

fn is_name_taken(score: Score, link: Link) -> Bool {
  name = plain_name(link)
  for earlier in score.links {
    if earlier == link { break }
    if plain_name(earlier) == name and usage.is_used(score, earlier) { return true }
  }

  false
}

// Links between the same bands never share a file because their names come to the same words.
pub proof fn namesakes_differ(score: Score, one: Link, other: Link) {
  spec (first, second) = (clip_at(score, :in_link(one, 0)), clip_at(score, :in_link(other, 0)))

  require one != other and is_clip(score, first) and is_clip(score, second)
  require one.from == other.from and one.to == other.to and slug(one.name) == slug(other.name)

  claim if first.file(score) returns file and second.file(score) returns another { file != another }

  if one.only_exit == other.only_exit { usage.one_link_for_each_way(score, one, other) }
  prove plain_name(one) == plain_name(other)

  // Whichever comes later finds its name taken.
  prove is_name_taken(score, one) or is_name_taken(score, other)
  prove ending(score, one) != ending(score, other)
}

// What's safe of a name on any disk: its runs of ASCII letters and digits, joined by hyphens.
fn slug(name: Str) -> Text {
  var kept = "", is_in_run = false
  for byte in name.bytes {
    if byte is 'A'..='Z' | 'a'..='z' | '0'..='9' {
      kept.push(byte)
      is_in_run = true
    } else if is_in_run {
      kept.push('-')
      is_in_run = false
    }
  }

  cut = kept.first_bytes(max_slug_length)
  (cut.strip_suffix("-") else cut).lower_ascii()
}
