// Each number is the recorded fingerprint of a long stream that's followed rightly. If one changes,
// so has some event, so look at the new events before you record another.

import /core/announcer { Event }
import /core/music { clicks, rock }
import /core/settings { Settings }
import ./helpers/player { any_tempo, events_in }
import ./helpers/songs { song_of }

// Mixes every event's position, tempo and confidence into one number.
fn fingerprint(events: [Event]) -> Int {
  var mixed = 0
  for event in events {
    (position, measures) = match event {
      :found(found) => (found.position, found.bpm)
      :beat(beat) => (beat.position, beat.bpm + beat.confidence)
      :lost(lost) => (lost.position, 0.0)
    }

    mixed = (31 * mixed + position + (1000.0 * measures).to_int_clamped()) % 1_000_000_007
  }

  mixed
}

test "these streams with no hint keep their events" {
  (pattern, bpm, wanted) = each(
    (clicks, 60.0, 344612431),
    (clicks, 198.0, 707722339),
    (rock, 84.0, 703867134),
    ("khhkshkhhhkhshhh", 105.0, 203603763),
    ("k.hs.hk.ks.h", 170.0, 817524488),
  )

  var song = song_of(pattern, bpm, 12.0)
  song.play("s.s.", bpm, 24.0)
  song.add_shapeless(:random_notes, 12.0)
  song.play(rock, 0.8 * bpm, 10.0)
  song.silence(2.0)
  song.play(pattern, bpm, 8.0)
  expect fingerprint(events_in(song)) == wanted
}

// These have a quick start and a takeover near a passage's end, which both depend on the warning.
test "these hinted streams keep their events, with a short or a long warning" {
  (bpm, lead_ms, takeover_ms, wanted) = each(
    (120.0, 0, 0, 24847488),
    (120.0, 2000, 0, 960488041),
    (180.0, 700, 4500, 776412576),
    (180.0, 2000, 4500, 9278317),
    (290.0, 1000, 3000, 90324792),
    (290.0, 2000, 3000, 49371213),
  )

  var song = song_of(clicks, bpm, 6.0)
  song.play(clicks, bpm / 2.0, 26.0)
  song.silence(2.5)
  song.play(rock, bpm, 8.0)
  settings = Settings { ..any_tempo, lead_ms, takeover_ms }
  expect fingerprint(events_in(song, settings, hint: bpm)) == wanted
}
