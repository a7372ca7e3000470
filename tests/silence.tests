// A sustained silence stops the beats, and a shorter one doesn't.

import /core/music { Song, clicks, frames, rate, rock }
import /core/settings { Settings }
import ./helpers/events { beats_in, expect_followed, lands_on_beats, notices_in }
import ./helpers/player { Player, arrive_by, events_in, mono }
import ./helpers/songs { song_of }

test "a sustained silence stops the beats, and the next song is found afresh" {
  var song = song_of(rock, 120.0, 8.0)
  song.hiss(0.01, 0.5)
  silence_start = song.samples.size
  song.hiss(3.0, each(0.0, 0.0009))
  next_start = song.samples.size
  song.play(rock, 140.0, 8.0)

  events = events_in(song)
  [:found(_), :lost(lost), :found(found)] = notices_in(events) else panic("wrong notices")
  expect lost.reason == :silence and lost.position == silence_start + frames(1.5)
  expect found.bpm.is_near(140.0, 1.0) and found.position - next_start < frames(4.0)
  expect not beats_in(events)
    .any(beat => lost.position + frames(0.14) < beat.position < found.position)
}

// A hop is 220 frames at this rate, so the silence time isn't a whole number of them.
test "a silence stops the beats if it lasts 10 ms past the set time, and not if it's short of it" {
  (silent_frames, stops) = each((4409, false), (4410 + 220, true))
  var player = Player.new(Settings { sample_rate: 22_050, channels: 2, silence_ms: 200 })

  // Clicks over a hum that's just audible, in one channel only.
  var samples = List<F32>()
  for frame in 0..5 * 22_050 + each(0, 73, 150) {
    samples.extend([0.0, if frame % 11_025 == 0 { 0.5 } else { 0.001 }])
  }

  samples.grow_by(2 * silent_frames, 0.0)
  samples.grow_by(2 * 220, 0.001)
  notices = notices_in(player.push(samples))
  if stops {
    expect notices is [:found(_), :lost(lost)] and lost.reason == :silence
  } else {
    expect notices is [:found(_)]
  }
}

test "a quiet pulse after a loud song and a sustained silence is found by its ninth hit" {
  var quiet = song_of(clicks, 60.0, 20.0)
  for edit sample in quiet.samples { sample /= 20.0 }
  (events, song) = arrive_by(:silence, quiet, mono)
  expect expect_followed(events, song, 60.0) <= song.beats[8]
}

test "the gaps of a very slow pulse are sustained silences, unless the set time is longer" {
  song = song_of(clicks, 32.0, 60.0)
  settings = Settings { ..mono, slowest_bpm: 30 }
  expect events_in(song, settings).is_empty()

  events = events_in(song, Settings { ..settings, silence_ms: 2000 })
  expect expect_followed(events, song, 32.0) <= 120_000
  expect lands_on_beats(events, song, 135_000.0 / F64(rate))
}

test "the beats carry on through a short break" {
  var song = song_of(rock, 120.0, 8.0)
  song.play("....", 120.0, 1.0)
  song.play(rock, 120.0, 4.0)
  events = events_in(song)
  expect notices_in(events) is [:found(_)] and lands_on_beats(events, song, 6.0)
}

test "a stream that's silent from the start has no events" {
  var song = Song {}
  song.silence(5.0)
  expect events_in(song).is_empty()
}
