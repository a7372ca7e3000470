// The songs that many tests play, and what the tests draw them from.

import /core/music { Song, clicks, frames, metronome, rock }
import /core/settings { Bpm }

pub type Percent = Int where 0 <= it < 100
pub type Pitch = Int where 30 <= it <= 1000
pub type SlowBpm = Int where 60 <= it <= 90
pub type ModerateBpm = Int where 60 <= it <= 130

pub table Sound  | pattern: Str {
  click          | clicks
  kick_and_snare | "ksks"
  snare          | metronome
  piano          | "nnnn"
}

pub table Drums | pattern: Str {
  eighths       | rock
  sixteenths    | "khhhshhhkhhhshhh"
  shuffle       | "k.hs.hk.hs.h"
  house         | "khkhkhkh"
}

// Tempos in a simple ratio share many of their beats, so they're the hardest to tell apart.
pub table Ratio | times: F64 {
  same          | 1.0
  double        | 2.0
  triple        | 3.0
  three_halves  | 1.5
  two_thirds    | 2.0 / 3.0
  four_thirds   | 4.0 / 3.0
  unrelated     | 1.13
}

pub fn song_of(pattern: Str, bpm: F64, seconds: F64) -> Song {
  var song = Song {}
  song.play(pattern, bpm, seconds)
  song
}

pub fn pulse_of(sound: Sound, bpm: Bpm) -> Song {
  var song = Song {}
  for beat in 0..max(16, bpm / 6) { song.play_beat(sound.pattern, beat, F64(bpm)) }
  song
}

// Returns every so many frames, from the start up to the end.
pub fn spaced(start: Size, gap: Size, end: Size) -> List<Int> {
  List.filled_by((end - start).ceil_div(gap), at => start + at * gap)
}

// Returns a song that ends at a frame, and is silent but for a click on each of these beats.
pub fn clicks_at(beats: [Int], end: Size, level: F32 = 0.5) -> Song {
  var song = Song { samples: List.filled(end, F32(0.0)), beats: copy beats }
  song.add_clicks(beats, level)
  song
}

// Returns clicks that are this many frames apart, at these two levels by turns. The louder are its
// beats, or all of them if they're equal.
pub fn clicks_by_turns(gap: Size, first: F32, second: F32, seconds: F64) -> Song {
  end = frames(seconds)
  if first == second { return clicks_at(spaced(0, gap, end), end, first) }

  (loud_start, soft_start) = if first > second { (0, gap) } else { (gap, 0) }
  var song = clicks_at(spaced(loud_start, 2 * gap, end), end, max(first, second))
  song.add_clicks(spaced(soft_start, 2 * gap, end), min(first, second))
  song
}
