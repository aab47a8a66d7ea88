import json
import math { tau }
import test_tabs { becomes_true, open_blank_tab }
import ./phrase { Note }
import ./sketches { silent_link, silent_loop, stays, steady_score }
import ./trip

// How much of a pitch there is in the left channel, for a tenth of a second from the start of a
// beat.
fn strength(file: [u8], beat: Int, hertz: F64) -> F64 {
  var sine = 0.0, cosine = 0.0
  for i in 0..4410 {
    bits = file.le16(44 + (beat * 22_050 + i) * 4) else panic("the file is long enough")
    angle = tau * hertz * F64(i) / 44_100.0
    sine += F64(i16.wrap(bits)) * angle.sin()
    cosine += F64(i16.wrap(bits)) * angle.cos()
  }

  (sine * sine + cosine * cosine).sqrt() / 4410.0
}

test "a trip's file has each section's note on its beat, and finishes its last link"
    with test_tabs {
  set_time_limit(120s)
  var score = Score {
    ..steady_score,
    ground: silent_loop(13, [12]),
    storm: silent_loop(4, []),
    links: [silent_link(:ground, :storm, 2)],
  }

  score.links[0].phrase.notes = [Note { step: 0, sound: :melody(:a5) }]
  score.storm.phrase.notes = [Note { step: 0, sound: :melody(:d5) }]
  frames = journey.follow(score, stays([(:ground, 5), (:storm, 128)]))
  saved = trip.trip_of(1, "Hop", frames) else panic("it's a valid trip")

  tab = open_blank_tab()
  tab.store(:local, "score", json.encode(score))
  tab.store(:local, "trips", json.encode([saved]))
  tab.visit("/")
  tab.click("Trips")
  tab.click("Download Hop as sound")
  expect becomes_true(60s, () => tab.downloads().size == 1)

  // There are 13 beats of the ground, 2 of the link and 1 of the storm, and then a 4-second tail.
  file = tab.downloads()[0].body
  expect tab.downloads()[0].name == "Hop.wav" and file.size == 44 + 12 * 44_100 * 4
  expect strength(file, 13, 880.0) > 20.0 * strength(file, 12, 880.0)
  expect strength(file, 15, 587.3) > 20.0 * strength(file, 14, 587.3)
}

test "the real speaker plays without an error" with test_tabs {
  tab = test_tabs.open_tab("/")
  tab.click("B5 on beat 1")
  tab.press_in("Elevator", "end")
  test_tabs.wait(3s)
  tab.type("Volume", "0")
  expect tab.is_visible("Lift-off is playing") and tab.browser_messages().is_empty()
}
