// A slow pulse isn't found at double speed, even if its hits aren't quite even.

import /core/announcer { Lost }
import /core/music { Song, clicks, frames }
import /core/settings { Bpm, Settings }
import ./helpers/events { beats_in, expect_followed, notices_in, tempos_in }
import ./helpers/player { Player, events_in, mono }
import ./helpers/songs { Percent, SlowBpm, Sound, clicks_at, song_of, spaced }

// What can happen to one hit of a pulse. A late one leaves the rest in time, and a longer or
// shorter gap moves them too. Each is measured in percent of a beat.
type Slip = rest | late(Percent) | longer(Percent) | shorter(Percent)

type SlipAt = Int where 1 <= it <= 8

fn pulse_with_slip(sound: Sound, bpm: Bpm, slip: Slip, at: SlipAt, recurs: Bool) -> Song {
  var song = Song {}
  for beat in 0..24 {
    (before, own) = (beat + 1 - at, beat - at)
    (precedes, slips) = if recurs {
      (before % 8 == 0, own % 8 == 0)
    } else {
      (before == 0, own == 0)
    }

    percent = match slip {
      :late(more) if precedes => 100 + more * 4 / 5
      :late(more) if slips and beat > 0 => 100 - more * 4 / 5
      :longer(more) if precedes => 100 + more
      :shorter(less) if precedes => 100 - less * 4 / 5
      else => 100
    }

    is_rest = slips and slip is :rest
    if not is_rest { song.beats.push(song.samples.size) }
    song.hit(if is_rest { '.' } else { sound.pattern[beat % 4] }, 0.6 * F64(percent) / F64(bpm))
  }

  song
}

test "slow clicks are found at their own tempo by the ninth" {
  (bpm, slowest_bpm) = each((60.0, 60), (64.0, 60), (50.0, 40))
  song = song_of(clicks, bpm, 60.0)
  events = events_in(song, Settings { ..mono, slowest_bpm })
  expect expect_followed(events, song, bpm) <= song.beats[8]
}

test "slow clicks are found at their own tempo after a seek from fast ones" {
  var player = Player.new()
  fast = song_of(clicks, 120.0, 10.0)
  expect expect_followed(player.play(fast), fast, 120.0) <= frames(3.5)
  expect player.predictor.seek(800_000) == :lost(Lost { position: 800_000, reason: :seek })

  var slow = song_of(clicks, 60.0, 60.0)
  events = player.play(slow)
  slow.delay(800_000)
  expect expect_followed(events, slow, 60.0) <= 864_000
}

test "a slow pulse isn't doubled after a few stray notes" {
  var song = Song {}
  for seconds in [0.13, 0.17, 0.11] { song.hit('n', seconds) }
  song.play(clicks, 60.0, 20.0)
  expect expect_followed(events_in(song), song, 60.0) <= song.beats[8]
}

// At 3.5 s, the last of these has only been an upbeat and an even pulse at half its speed.
test "a fast song's long gaps keep it waiting only while they could be a slow pulse" {
  (beats, seconds) = each(("s.s.s.ss", 3.5), ("sss.s.s.", 3.5), ("ss.s.s.s", 3.85))
  var song = Song {}
  for letter in beats.repeat(2).bytes { song.hit(letter, 0.48) }
  [:found(found)] = notices_in(events_in(song)) else panic("wrong notices")
  expect found.bpm.is_near(125.0, 1.0) and found.position == frames(seconds)
}

test "slow clicks with a rest or a late one near the start are found at their own tempo" {
  has_rests = each(true, false)
  end = if has_rests { 960_000 } else { 320_000 }
  beats = spaced(0, 8000, end)
  played = if has_rests {
    beats.filter(click => click % 64_000 != 32_000)
  } else {
    beats.map(click => if click == 32_000 { 32_320 } else { click })
  }

  var song = Song { ..clicks_at(played, end), beats }

  // Over a hum, a rest isn't a sustained silence.
  if has_rests { song.add_hum(0.01) }
  expect expect_followed(events_in(song), song, 60.0) <= 112_000
}

test "a slow count-in isn't found at double speed in the silence after it" {
  song = clicks_at([0, 6400, 12_800, 19_200], 80_000)
  expect tempos_in(events_in(song)).all(bpm => bpm.is_near(75.0, 1.0))
}

// This goes by when the hits were really played.
test "a slow pulse only gets a faster tempo if two of its hits have come one such beat apart" (
  sound: Sound,
  bpm: SlowBpm,
  slip: Slip,
  at: SlipAt,
  recurs: Bool,
  is_hinted: Bool,
) {
  set_time_limit(120s)
  song = pulse_with_slip(sound, bpm, slip, at, recurs)
  settings = Settings { ..mono, silence_ms: 4000 }
  events = events_in(song, settings, hint: if is_hinted { F64(2 * bpm) } else { none })
  for tempo in tempos_in(events).filter(tempo => tempo > 1.8 * F64(bpm)) {
    beat = frames(60.0 / tempo)
    expect song.beats.any(hit => song.beats.any(next => (next - hit - beat).abs() <= frames(0.05)))
  }

  // The other hits are in time, so they have a pulse to be found.
  if slip is :rest or not recurs { expect beats_in(events).size > 3 }
}
