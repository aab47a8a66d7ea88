import ./phrase { Note }

fn phrases_of(score: Score) -> List<Phrase> {
  Band.all.map(band => copy score.loop_of(band).phrase) + score.links.map(link => copy link.phrase)
}

fn expect_each_once<T: Equal + Copy>(kept: [T], given: [T]) {
  expect given.all(item => kept.count(other => other == item) == 1)
  expect kept.all(item => given.has(item))
}

test "an opened score has each of its file's notes and exits once, and an id for each link" (
  written: Score,
) {
  var file = copy written
  for band in Band.all {
    edit repeated = file.loop_of(band)
    repeated.exits.extend(written.loop_of(band).exits)
    repeated.phrase.notes.extend(written.loop_of(band).phrase.notes)
  }

  for i, link in written.links { file.links[i].phrase.notes.extend(link.phrase.notes) }

  opened = tidied(file)
  for band in Band.all {
    expect_each_once(opened.loop_of(band).exits, written.loop_of(band).exits)
  }

  expect opened.links.size == written.links.size
  expect Set.of(opened.links.map(link => link.id)).size == written.links.size
  for i, one in phrases_of(opened) { expect_each_once(one.notes, phrases_of(written)[i].notes) }
}
