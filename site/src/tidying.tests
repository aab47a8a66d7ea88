import unicode
import ./phrase { Phrase }
import ./starter { starter_score }

fn phrases_of(score: Score) -> List<Phrase> {
  Band.all.map(band => copy score.loop_of(band).phrase) + score.links.map(link => copy link.phrase)
}

fn expect_each_once<T: Equal + Copy>(kept: [T], given: [T]) {
  expect given.all(item => kept.count(other => other == item) == 1)
  expect kept.all(item => given.has(item))
}

test "an opened score has each of its file's notes and exits once, and an id for each link" (
  written: Score,
) {
  var file = copy written
  for band in Band.all {
    edit repeated = file.loop_of(band)
    repeated.exits.extend(written.loop_of(band).exits)
    repeated.phrase.notes.extend(written.loop_of(band).phrase.notes)
  }

  for i, link in written.links { file.links[i].phrase.notes.extend(link.phrase.notes) }

  opened = tidied(file)
  for band in Band.all {
    expect_each_once(opened.loop_of(band).exits, written.loop_of(band).exits)
  }

  expect opened.links.size == written.links.size
  expect Set.of(opened.links.map(link => link.id)).size == written.links.size
  for i, one in phrases_of(opened) { expect_each_once(one.notes, phrases_of(written)[i].notes) }
}

// Each of these is one character to a reader. A field's `maxlength` counts them as 1 to 8.
const characters: List<Text> = ["a", " ", "\t", "\u{a0}", "é", "e\u{301}", "🚀", "👨‍👩‍👧"]

type Character = Int where 0 <= it < 8

fn opened_name(name: Str, position: Int) -> Text {
  var file = copy starter_score
  file.links[position].name = name
  file.links[position].id = 99
  tidied(file).links[position].name
}

test "an opened name is as much of the file's as the editor would take, or else Link N" (
  runs: List<(Character, u8)>,
) {
  written = runs.flat_map(((which, count)) => List.filled(count % 16, copy characters[which]))
  first = written.find_where(one => not unicode.trim(one).is_empty()) else written.size

  // Someone types it from its first letter, until the field is full.
  var typed = ""
  for one in written[first..] {
    if "{typed}{one}".utf16_size() > 24 { break }
    typed.add(one)
  }

  position = runs.size % 6
  expect opened_name(written.join(""), position)
    == if typed.is_empty() { "Link {position + 1}" } else { unicode.trim(typed) }
}

test "a name is cut between characters, even one that's too long by itself" {
  expect opened_name("a".repeat(300), 0) == "a".repeat(24)
  expect opened_name("a{"🚀".repeat(12)}", 0) == "a{"🚀".repeat(11)}"
  expect opened_name("{"a".repeat(23)}e\u{301}", 0) == "a".repeat(23)
  expect opened_name("e{"\u{301}".repeat(30)}", 5) == "Link 6"
}
