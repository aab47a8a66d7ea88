import test_tabs
import ./listening { download_trip, excerpt, strength }
import ./phrase { Note }
import ./sketches { silent_link, silent_loop, steady_score }

test "pieces begin every twelve beats, wherever the beats to render do" {
  expect pieces_between(0, 12) == [Piece { start: 0, from: 0, to: 12 }]
  expect pieces_between(14, 15) == [Piece { start: 12, from: 14, to: 15 }]
  expect pieces_between(8, 16)
    == [Piece { start: 0, from: 8, to: 12 }, Piece { start: 12, from: 12, to: 16 }]
}

// How much of a pitch there is, for a tenth of a second from the start of a beat.
fn strength_on_beat(file: [u8], channel: Int, beat: Int, hertz: F64) -> F64 {
  strength(excerpt(file, F64(beat) * 0.5, 0.1, channel: channel), hertz)
}

test "a trip's file has each section's note on its beat, and finishes its last link"
    with test_tabs {
  set_time_limit(120s)
  var score = Score {
    ..steady_score,
    ground: silent_loop(13, [12]),
    storm: silent_loop(4, []),
    links: [silent_link(:ground, :storm, 2)],
  }

  score.links[0].phrase.notes = [Note { step: 0, sound: :melody(:a5) }]
  score.storm.phrase.notes = [Note { step: 0, sound: :melody(:d5) }]
  saved = download_trip(score, [(:ground, 5), (:storm, 128)])

  // There are 13 beats of the ground, 2 of the link and 1 of the storm, and then a 4-second tail.
  file = saved.body
  expect saved.name == "Hop.wav" and file.size == 44 + 12 * 44_100 * 4
  for channel in 0..2 {
    expect strength_on_beat(file, channel, 13, 880.0)
      > 20.0 * strength_on_beat(file, channel, 12, 880.0)
    expect strength_on_beat(file, channel, 15, 587.3)
      > 20.0 * strength_on_beat(file, channel, 14, 587.3)
  }
}

test "the real speaker plays without an error" with test_tabs {
  tab = test_tabs.open_tab("/")
  tab.click("B5 on beat 1")
  tab.press_in("Elevator", "end")
  test_tabs.wait(3s)
  tab.type("Volume", "0")
  expect tab.is_visible("Lift-off is playing") and tab.browser_messages().is_empty()
}
