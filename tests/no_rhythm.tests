// Sound with no rhythm has no pulse, whatever the hint, and whatever was played before it.

import random
import /core/music { Shapeless, Song, Wave, clicks, frames, rock }
import /core/settings { Bpm, Settings }
import ./helpers/events { beats_in, notices_in }
import ./helpers/player { any_tempo, events_in, mono }
import ./helpers/songs { Percent, Pitch, Sound, clicks_at, clicks_by_turns, song_of, spaced }

// What's heard once the hits have stopped. A note may be cut off, after some percent of 3 s.
type Ending = silence | hiss(Percent) | note(Wave, Pitch) | cut_note(Wave, Pitch, Percent)

type HitCount = Int where 2 <= it <= 40

// --- From the start ---

test "sound without a rhythm has no pulse" {
  var song = Song {}
  song.add_shapeless(each(Shapeless.all), 20.0)
  expect events_in(song).is_empty()
}

test "a held bass note has no pulse" {
  (wave, pitch_hz) = each((Wave.sawtooth, 55.0), (Wave.square, 27.5))
  var song = Song {}
  song.hold(wave, pitch_hz, 12.0)
  expect events_in(song).is_empty()
}

// --- With a hint ---

test "a minute of silence, a held note or hiss has no pulse with a hint" {
  var silence = Song {}, note = Song {}, hiss = Song {}
  silence.silence(60.0)
  note.hold_soft_note(60.0)
  hiss.hiss(60.0, 0.1)
  for song in [silence, note, hiss] { expect events_in(song, hint: 120.0).is_empty() }
}

test "ticks that are faint enough to be silence have no pulse with a hint" {
  song = clicks_by_turns(2400, 0.0009, 0.0009, 6.0)
  expect events_in(song, hint: 200.0).is_empty()
}

test "whatever the hint, hiss and a held note have no pulse" (hint: Bpm, wave: Wave, pitch: Pitch) {
  set_time_limit(120s)
  var song = Song { rng: random.new(u64(pitch)) }
  song.hiss(5.0, F64(pitch) / 1000.0)
  song.silence(2.2)
  song.hold(wave, F64(pitch), 5.0)
  expect events_in(song, any_tempo, hint: F64(hint)).is_empty()
}

test "a rumble has no pulse, even if it happens to flutter at the hinted tempo" {
  (seed, hint) = each((35, 120.0), (48, 150.0), (628, 110.0), (1447, 140.0), (1912, 180.0))
  var song = Song { rng: random.new(u64(seed)) }
  song.rumble(5.0)
  expect events_in(song, mono, hint).is_empty()
}

test "random notes have no pulse with a hint" {
  var song = Song {}
  song.add_shapeless(:random_notes, 20.0)
  for bpm in 60..=200 by 7 { expect events_in(song, hint: F64(bpm)).is_empty() }
}

// --- After a rhythm ---

test "when the rhythm disappears but the sound goes on, confidence falls and the pulse is lost" {
  var song = song_of(rock, 120.0, 10.0)
  song.add_shapeless(each(Shapeless.all), 15.0)
  events = events_in(song)
  [:found(_), :lost(lost)] = notices_in(events) else panic("wrong notices")
  expect lost.reason == :no_rhythm and frames(10.0) < lost.position < frames(13.5)
  expect beats_in(events).last() is some(beat) and beat.confidence < 0.5
}

test "the beats stop when a song ends on a held bass note" {
  var song = song_of(rock, 120.0, 8.0)
  song.hold(:sawtooth, 55.0, 12.0)
  [:found(_), :lost(lost)] = notices_in(events_in(song)) else panic("wrong notices")
  expect lost.reason == :no_rhythm and lost.position < frames(11.5)
}

// The limit is the one that holds with no hint. The next sound's start falls on a beat.
test "a hint doesn't keep a pulse going once the rhythm has stopped" {
  seconds = each(2.0, 4.0, 10.0)
  var song = song_of(clicks, 120.0, seconds)
  song.add_shapeless(each(Shapeless.all), 10.0)
  expect notices_in(events_in(song, hint: 120.0)) is [:found(_), :lost(lost)]
    and lost.position < frames(seconds + 3.5)
}

test "a pulse isn't found again in the held note after fast clicks" {
  var song = clicks_at(spaced(0, 2400, 160_000), 160_000)
  song.hold_soft_note(15.0)
  events = events_in(song, Settings { ..mono, lead_ms: each(100, 200) })
  expect notices_in(events) is [:found(_), :lost(lost)] and lost.position <= 184_000
}

test "five clicks aren't found in the silence after them" {
  song = clicks_at(spaced(0, 4000, 16_001), 80_001)
  expect events_in(song).is_empty()
}

// The hint comes as the hits stop, or up to 3 s later.
test "however a rhythm ends, no pulse is found more than two of its beats later" (
  sound: Sound,
  bpm: Bpm,
  count: HitCount,
  ending: Ending,
  hint_delay: Percent?,
) {
  set_time_limit(120s)
  var song = Song { rng: random.new(u64(bpm)) }
  for beat in 0..min(count, bpm / 5) { song.play_beat(sound.pattern, beat, F64(bpm)) }
  end = song.samples.size
  match ending {
    :silence => {}
    :hiss(percent) => song.hiss(7.0, 0.003 * F64(percent))
    :note(wave, pitch) => song.hold(wave, F64(pitch), 7.0)
    :cut_note(wave, pitch, percent) => song.hold(wave, F64(pitch), 0.03 * F64(percent))
  }

  song.samples.grow_to(end + frames(7.0), 0.0)
  settings = Settings { ..any_tempo, silence_ms: 8000 }
  events = if hint_delay is some(percent) {
    events_in(song, settings, changes: [(end + frames(0.03) * percent, :hint(F64(bpm)))])
  } else {
    events_in(song, settings)
  }

  // The start of another sound is played too.
  last_played = if ending is :silence { song.beats[song.beats.size - 1] } else { end }

  // This is the limit that the next test shows.
  may_begin_in_hiss = ending is :hiss(_) and sound == :piano and bpm > 200 and end < frames(3.5)
  for at, event in events {
    if event is :found(found) and not (may_begin_in_hiss and at == 0) {
      expect found.position - last_played <= frames(120.0 / found.bpm)
    }
  }
}

// README.md gives this limit. Such notes ring into each other, so their rises are faint.
test "hiss can pass for playing after a few very fast notes" {
  var song = Song { rng: random.new(300) }
  for beat in 0..4 { song.play_beat(Sound.piano.pattern, beat, 300.0) }
  song.hiss(7.0, 0.084)
  [:found(found), :lost(lost)] = notices_in(events_in(song, any_tempo)) else panic("wrong notices")
  expect found.position == 28_000 and lost.position == 29_200
}
