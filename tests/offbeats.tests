// The beats move onto offbeats that are steadily louder, and onto no others.

import math { tau }
import /core/music { Song, cd_rate }
import /core/settings { Bpm, LeadMs, Settings }
import ./helpers/events {
  beats_in, expect_followed, expect_none_between, lands_on_beats, notices_in, standing_beats,
}
import ./helpers/player { Player, events_in, mono }
import ./helpers/songs { Percent, Sound, clicks_at, clicks_by_turns, spaced }

// Twice these tempos isn't allowed, so the beats have to choose between the hits and the offbeats.
type UndoubledBpm = Int where 105 <= it <= 195

type LouderPercent = Int where 150 <= it <= 800
type IntroBeats = Int where 2 <= it <= 24

// Very fast hits can be followed on every third, and then none of them is halfway between two
// beats.
fn with_offbeats_at(bpm: UndoubledBpm) -> Settings { Settings { ..mono, slowest_bpm: 3 * bpm / 4 } }

// Plays a beat of two hits at these levels, and returns where the second is.
fn Song.play_pair(edit self, sound: Sound, bpm: Bpm, first: F32, second: F32) -> Int {
  letter = sound.pattern[@beats.size % 4]
  @beats.push(@samples.size)
  var start = 0
  for level in [first, second] {
    start = @samples.size
    @hit(letter, 30.0 / F64(bpm))
    for edit sample in @samples[start..] { sample *= level }
  }

  start
}

test "beats that start on soft offbeats move to the loud clicks" {
  var song = clicks_at(spaced(64_000, 4000, 480_000), 480_000)
  song.add_clicks(spaced(2000, 4000, 480_000), 0.3)
  events = events_in(song, hint: if each(false, true) { 120.0 } else { none })
  expect notices_in(events) is [:found(_)] and lands_on_beats(events, song, 19.5)
}

test "beats move to loud clicks that aren't quite halfway between the soft ones" {
  var song = clicks_at(spaced(64_000, 4000, 480_000), 480_000)
  song.add_clicks(spaced(each(1800, 2200), 4000, 480_000), 0.3)
  events = events_in(song)
  expect notices_in(events) is [:found(_)] and lands_on_beats(events, song, 20.0)
}

test "beats move back to the loud clicks after a pause of half a beat" {
  var song = clicks_by_turns(2000, 0.5, 0.3, 60.0)
  song.samples = song.samples[..160_000] + List.filled(2000, F32(0.0)) + song.samples[160_000..]
  song.beats = spaced(162_000, 4000, song.samples.size)
  expect lands_on_beats(events_in(song), song, 31.75)
}

test "beats that start on offbeat notes move to the kicks" {
  dying = List.filled_by(cd_rate / 2, at => F64(at) / F64(cd_rate))
  note = dying.map(t => F32(0.25 * (tau * 330.0 * t).sin() * (-20.0 * t).exp()))
  kick = dying.map(t => F32(0.7 * (tau * 60.0 * t).sin() * (-20.0 * t).exp()))
  var samples = List.filled(60 * cd_rate, F32(0.0))
  for at, edit sample in samples {
    if at >= cd_rate / 4 { sample += note[(at - cd_rate / 4) % note.size] }
    if at >= 20 * cd_rate { sample += kick[at % kick.size] }
  }

  var player = Player.new(Settings.new(cd_rate, 1))
  tolerance = cd_rate * 15 / 1000
  beats = standing_beats(player.push(samples))
    .filter(beat => 32 * cd_rate - tolerance <= beat.position < samples.size - tolerance)
  kicks = spaced(32 * cd_rate, cd_rate / 2, samples.size)
  expect beats.size == kicks.size
  for at, beat in beats { expect (beat.position - kicks[at]).abs() <= tolerance }
}

test "wherever the beats began, they're on the louder hits from the twenty-fourth" (
  sound: Sound,
  bpm: UndoubledBpm,
  percent: LouderPercent,
  intro: IntroBeats,
  was_reversed: Bool,
  lead_ms: LeadMs,
  is_hinted: Bool,
) {
  set_time_limit(120s)
  soft = 100.0 / F32(percent)
  var song = Song {}
  for _ in 0..intro {
    (first, second) = if was_reversed { (F32(1.0), soft) } else { (soft, F32(0.0)) }
    _ = song.play_pair(sound, bpm, first, second)
  }

  loud = List.filled_by(32, _ => song.play_pair(sound, bpm, soft, 1.0))
  song.beats = loud[23..]
  settings = Settings { ..with_offbeats_at(bpm), lead_ms }
  events = events_in(song, settings, hint: if is_hinted { F64(bpm) } else { none })
  expect lands_on_beats(events, song, 0.0, put_off: 0.02)
}

test "one bar of loud offbeats, or equal ones for good, move nothing" {
  var song = clicks_at(spaced(0, 4000, 480_000), 480_000)
  if each(true, false) {
    song.add_clicks(spaced(2000, 4000, 480_000), 0.3)
    song.add_clicks(spaced(162_000, 4000, 174_001), 0.8)
  } else {
    song.add_clicks(spaced(162_000, 4000, 480_000))
  }

  _ = expect_followed(events_in(song), song, 120.0)
}

test "no bar of offbeats is loud enough to move the beats, among softer or equal ones" (
  sound: Sound,
  bpm: UndoubledBpm,
  percent: LouderPercent,
  others: Percent,
) {
  set_time_limit(120s)
  level = 100.0 / F32(percent)
  var song = Song {}
  for beat in 0..56 {
    usual = if beat < 16 { 0.0 } else { level * F32(others + 1) / 100.0 }
    _ = song.play_pair(sound, bpm, level, if 32 <= beat < 36 { 1.0 } else { usual })
  }

  beats = beats_in(events_in(song, with_offbeats_at(bpm)))
  expect beats.size > 30
  expect_none_between(beats, song.beats)
}
