// The beats land on the music's.

import /core/music { Song, cd_rate, clicks, frames, metronome, pulse_in_band, rock }
import /core/settings { Settings }
import ./helpers/events { beats_in, lands_on_beats, notices_in }
import ./helpers/player { Player, events_in }
import ./helpers/songs { song_of }

test "beats land on a steady rhythm" {
  bpm = each(72.0, 100.0, 128.0, 141.0, 174.0)
  song = song_of(each(metronome, rock), bpm, 12.0)
  events = events_in(song)
  expect notices_in(events) is [:found(found)] and found.bpm.is_near(bpm, 1.0)
  expect lands_on_beats(events, song, 6.0)
  expect beats_in(events).last() is some(beat) and beat.confidence > 0.5
}

test "beats are neither early nor late on average, wherever in a hop the hits fall" {
  song = song_of(each(clicks, metronome), 127.0, 20.0)
  gap = song.beats[1]
  errors = beats_in(events_in(song)).map(beat => (beat.position + gap / 2) % gap - gap / 2)
  expect errors.size > 30 and (errors.sum() / errors.size).abs() <= frames(0.002)
}

test "syncopated kicks don't pull the tempo to four thirds of the beat's" {
  beats = beats_in(events_in(song_of("khhkshkhhhkhshhh", 105.0, 15.0)))
  expect beats.last() is some(beat) and beat.bpm.is_near(105.0, 1.0)
}

test "a band that slowly speeds up is followed" {
  var song = Song {}
  for beat in 0..80 { song.play_beat(rock, beat, 120.0 + F64(beat) * 0.04) }
  events = events_in(song)
  expect notices_in(events) is [:found(_)] and lands_on_beats(events, song, 6.0)
}

test "beats are found under hiss and a held chord" {
  var song = song_of(rock, 128.0, 12.0), hiss = Song {}, chord = Song {}
  hiss.hiss(12.5, 0.1)
  chord.chord(12.5, [110.0, 220.0, 330.0])
  for at in 0..song.samples.size { song.samples[at] += hiss.samples[at] + chord.samples[at] }
  expect lands_on_beats(events_in(song), song, 7.0)
}

test "a pulse that's in just one frequency band is followed" {
  var player = Player.new(Settings.new(cd_rate, 1))
  events = player.push(pulse_in_band(each(0..4), 10))
  expect notices_in(events) is [:found(found)] and found.bpm.is_near(120.0, 1.0)
  beats = beats_in(events).last_items(6)
  expect beats.size == 6
  for at, beat in beats {
    expect (beat.position - (15 + at) * cd_rate / 2).abs() <= cd_rate * 15 / 1000
  }
}
