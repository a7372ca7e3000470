// The tempo is an allowed one, and a rival has to lead for the takeover time.

import /core/music { Song, clicks, frames, metronome, rock }
import /core/settings { Settings }
import ./helpers/events {
  beats_in, expect_followed, first_beat_at, lands_on_beats, notices_in, tempos_in,
}
import ./helpers/player { events_in, mono }
import ./helpers/songs { clicks_at, song_of, spaced }

type CountIn = Int where 2 <= it <= 4
type SongBpm = Int where 70 <= it <= 180

// --- Songs outside the allowed tempos ---

test "clicks that are slower than is allowed are followed at double speed" {
  bpm = each(100.0, 118.0)
  song = song_of("c.c.", bpm, 60.0)
  expect expect_followed(events_in(song), song, bpm) <= frames(3.5)
}

test "a song that's faster than is allowed is followed at half speed" {
  song = song_of(rock, 150.0, 12.0)
  beats = beats_in(events_in(song, Settings { ..mono, fastest_bpm: 130 }))
  expect beats.size > 8 and beats.all(beat => beat.bpm.is_near(75.0, 1.0))
}

// A beat at 130 BPM isn't a whole number of ticks.
test "a song that's just outside the allowed tempos is reported at the limit, and not past it" {
  (slowest_bpm, fastest_bpm, bpm) = each((100, 130, 130.5), (130, 130, 130.0), (130, 160, 129.5))
  settings = Settings { ..mono, slowest_bpm, fastest_bpm }
  tempos = tempos_in(events_in(song_of(rock, bpm, 8.0), settings))
  expect tempos.size > 5
  for tempo in tempos { expect F64(slowest_bpm) <= tempo <= F64(fastest_bpm) }
  expect tempos.all(tempo => tempo.is_near(130.0, 0.1))
}

test "clicks that are outside a narrow range can be followed at two thirds of their speed" {
  settings = Settings { ..mono, slowest_bpm: 100, fastest_bpm: 140 }
  events = events_in(song_of(clicks, 150.0, 60.0), settings)
  expect notices_in(events) is [:found(found)] and found.position == 28_000
  expect beats_in(events).size > 90 and tempos_in(events).all(bpm => bpm.is_near(100.0, 1.0))
}

// --- Takeovers ---

test "a new tempo takes over later by just as much as the takeover time is longer" {
  var song = song_of(rock, 120.0, 8.0)
  song.play(rock, 150.0, 16.0)
  prompt = first_beat_at(150.0, events_in(song, Settings { ..mono, takeover_ms: 2000 }))
  patient = first_beat_at(150.0, events_in(song, Settings { ..mono, takeover_ms: 6000 }))
  expect prompt > frames(8.0 + 2.0)
  expect (patient - prompt - frames(4.0)).abs() <= frames(0.4)
  expect lands_on_beats(events_in(song), song, 18.0)
}

test "a count-in at another tempo doesn't make the first beats wait for the takeover time" {
  var song = song_of(metronome, 100.0, 1.8)
  song.play("khhhshkhhhkhshhh", 112.0, 10.0)
  events = events_in(song, Settings { ..mono, takeover_ms: 30_000 })
  expect notices_in(events) is [:found(found)]
    and found.bpm.is_near(112.0, 1.0)
    and found.position < frames(7.0)
}

test "however a song opens, a takeover time past 1 s doesn't change where its pulse is found" (
  count_in: CountIn,
  count_bpm: SongBpm,
  bpm: SongBpm,
  extra_ms: u16,
) {
  set_time_limit(120s)
  var song = Song {}
  for beat in 0..count_in { song.play_beat(metronome, beat, F64(count_bpm)) }
  song.play("khhhshkhhhkhshhh", F64(bpm), 7.0)
  expect events_in(song, Settings { ..mono, takeover_ms: 1000 + Int(extra_ms) }).first()
    == events_in(song, Settings { ..mono, takeover_ms: 1000 }).first()
}

test "a double-time passage never takes over" {
  at_90_bpm = List.filled_by(105, click => frames(F64(click) * 60.0 / 90.0))
  at_180_bpm = List.filled_by(150, click => frames(20.0 + F64(click) * 60.0 / 180.0))
  var song = clicks_at(at_90_bpm, frames(70.0))
  song.add_clicks(at_180_bpm)
  events = events_in(song)
  expect expect_followed(events, song, 90.0) == 28_000 and lands_on_beats(events, song, 20.0)
}
