// A hint lets the beats begin from the first few hits at its tempo.

import random
import /core/announcer { Event }
import /core/music { Song, clicks, frames, metronome, rate }
import /core/settings { Bpm, Settings }
import ./helpers/events {
  beats_in, expect_beats_on_hits, expect_followed, expect_none_between, lands_on_beats, notices_in,
  without_dropped_beat,
}
import ./helpers/player {
  Arrival, Change, HintError, Player, any_tempo, arrive_by, events_in, hint_for, mono,
}
import ./helpers/songs { Drums, Percent, Sound, clicks_by_turns, pulse_of, song_of }

// Plays a hinted pulse from this far into its first beat, with no lead until it's found and then
// the longest. Expects the notices that it has with no change, and to lose no more than 1 s of the
// beats that it could still announce.
fn expect_quick_start_bears_long_lead(sound: Sound, bpm: Bpm, percent: Percent) {
  var song = pulse_of(sound, bpm), player = Player.new(Settings { ..any_tempo, lead_ms: 0 })
  var at = song.beats[1] * percent / 100, events = List<Event>()
  _ = player.predictor.seek(at)
  player.change(:hint(F64(bpm)))
  while events.is_empty() {
    events = player.push(song.samples[at..at + 80])
    at += 80
  }

  var unchanged = copy player
  player.change(:lead(2000))
  later = player.push(song.samples[at..])
  expect notices_in(later) == notices_in(unchanged.push(song.samples[at..]))
  expect_none_between(beats_in(later), song.beats)
  expect beats_in(later).first() is some(beat)
    and beat.position <= at + frames(2.0 + 1.0) + song.beats[1]
}

test "hinted clicks are found at their fourth, at the tempo that's heard" {
  song = song_of(clicks, 120.0, 30.0)
  events = events_in(song, hint: each(120.0, 117.5, 116.4, 123.6))
  expect expect_followed(events, song, 120.0) <= 12_800 and lands_on_beats(events, song, 2.0)
}

test "any even pulse at the hinted tempo is found by 100 ms after its fourth hit" (
  sound: Sound,
  bpm: Bpm,
  error: HintError,
  arrival: Arrival,
) {
  set_time_limit(120s)
  hint = hint_for(F64(bpm), error, any_tempo)
  (events, song) = arrive_by(arrival, pulse_of(sound, bpm), any_tempo, hint)
  expect notices_in(events) is [:found(found)] and found.position <= song.beats[3] + frames(0.1)
  expect_beats_on_hits(events, without_dropped_beat(song, events, any_tempo), bpm)
}

test "a seek that lands just beside a hit doesn't delay or skew a hinted pulse" {
  arrival = Arrival.seek(each(0, 2, 4, 6, 8, 12, 84, 88, 92, 96))
  (events, song) = arrive_by(arrival, pulse_of(:piano, 120), mono, 120.0)
  expect expect_followed(events, song, 120.0) <= song.beats[3] + frames(0.1)
}

test "hits that were heard before the hint count toward its fourth" {
  song = song_of(clicks, 120.0, 6.0)
  at = each(6000, 12_000, 14_000, 22_000)
  var player = Player.new()
  expect player.push(song.samples[..at]).is_empty()
  player.change(:hint(120.0))
  expect expect_followed(player.push(song.samples[at..]), song, 120.0) <= max(12_800, at + 80)
}

test "a hinted pulse keeps its beats if the hint is withdrawn as soon as it's found" {
  song = song_of(clicks, 120.0, 10.0)
  events = events_in(song, hint: 120.0, changes: [(12_800, :withdraw_hint)])
  expect expect_followed(events, song, 120.0) <= 12_800
}

test "hinted clicks that begin with a soft offbeat are found by the sixth loud one, and on it" {
  song = clicks_by_turns(2000, each(0.1, 0.3), 0.5, 30.0)
  expect expect_followed(events_in(song, hint: 120.0), song, 120.0) <= 22_800
}

// A seek can make the light sounds before the next beat seem loud, which costs a beat or two.
test "hinted drums are found on the beat, and nine times in ten by their sixth" {
  set_time_limit(120s)
  drums = each(Drums.all)
  var tries = 0, prompt = 0
  for bpm in 102..=160 by 9 {
    played = song_of(drums.pattern, F64(bpm), 7.0)
    for percent in 0..100 by 13 {
      hint = hint_for(F64(bpm), if percent % 2 == 0 { 30 } else { -30 })
      (events, song) = arrive_by(:seek(percent), played, mono, hint)
      [:found(found)] = notices_in(events) else panic("wrong notices")
      expect_beats_on_hits(events, song, bpm)
      tries += 1
      prompt += Int(found.position <= song.beats[5] + frames(0.1))
    }
  }

  expect 10 * prompt >= 9 * tries
}

test "a hinted pulse over a chord is found by its fourth hit, though the chord began louder" {
  var song = song_of(metronome, 120.0, 8.0), chord = Song {}
  song.delay(frames(0.25))
  chord.chord(8.25, [110.0, 220.0, 330.0, 1320.0, 3300.0])
  level = each(F32(0.2), F32(0.35), F32(0.5))
  for at, edit sample in song.samples { sample += level * chord.samples[at] }
  expect expect_followed(events_in(song, hint: 120.0), song, 120.0) <= song.beats[3] + frames(0.1)
}

test "a hinted pulse is found by its fourth hit after the faint hiss that a track opens with" {
  var song = Song { rng: random.new(u64(each(0..8))) }
  song.hiss(2.7, 0.002)
  song.play(metronome, 120.0, 6.0)
  expect expect_followed(events_in(song, hint: 120.0), song, 120.0) <= song.beats[3] + frames(0.1)
}

// --- So few hits can't place very fast beats far ahead ---

test "a very fast pulse with a long lead isn't started from four hits" {
  song = pulse_of(:click, 293)
  settings = Settings { ..any_tempo, lead_ms: 2000 }
  expect events_in(song, settings, hint: 293.0).first() == events_in(song, settings).first()
}

test "a quick start goes by the warning that's in use, and not the first one" {
  (lead_ms, later_ms) = each((0, 2000), (2000, 0))
  song = pulse_of(:click, 293)
  changes = [(2000, Change.lead(later_ms))]
  expect events_in(song, Settings { ..any_tempo, lead_ms }, hint: 293.0, changes: changes)
    == events_in(song, Settings { ..any_tempo, lead_ms: later_ms }, hint: 293.0)
}

test "a long warning just after a very fast quick start puts no beats between the hits" {
  (sound, bpm, percent) =
    each((Sound.snare, 282, 6), (Sound.piano, 297, 84), (Sound.piano, 300, 92))
  expect_quick_start_bears_long_lead(sound, Bpm(bpm), Percent(percent))
}

// A seek into the tail of so slow a hit loses the pulse for a moment, even with no change.
test "a long warning just after a very slow quick start adds no notices" {
  (sound, bpm) = each((Sound.snare, 34), (Sound.snare, 35), (Sound.kick_and_snare, 36))
  expect_quick_start_bears_long_lead(sound, Bpm(bpm), 5)
}

test "any quick start carries on through a change to the longest warning" (
  sound: Sound,
  bpm: Bpm,
  percent: Percent,
) {
  set_time_limit(120s)
  expect_quick_start_bears_long_lead(sound, bpm, percent)
}

test "a long warning just after a quick start holds back no beats at an ordinary tempo" {
  bpm = each(120.0, 200.0)
  song = song_of(clicks, bpm, 10.0)
  at = song.beats[3] + frames(0.1)
  events = events_in(song, hint: bpm, changes: [(at, :lead(2000))])
  expect notices_in(events) is [:found(found)] and found.position <= at
  expect lands_on_beats(events, song, F64(at) / F64(rate) + 2.0, put_off: 0.02)
}
