// Remembers the beats that the player is waiting for, so that the hits can still prove them wrong.

import ./announcer { Position }
import ./hits { EvenHits }
import ./settings { Config }
import ./units { Period, ticks_per_hop }

// No more beats of the fastest tempo fit in the longest warning.
pub const most_standing = 11

// A beat, and the period that it was placed by.
pub data Placed { position: Int, period: Period }

pub type Standing {
  // The latest beats since the pulse was found. The newest comes first.
  pub readonly beats: [Placed?; most_standing] = [none; most_standing],
}

// Whether the beats are no later than the last one, and older by a beat at 300 BPM or more each.
pub spec fn Standing.trails(self, last_beat: Int?, sample_rate: Int) -> Bool {
  every age in 0..most_standing {
    if @beats[age] is some(beat) {
      last_beat is some(last) and 5 * (last - beat.position) >= age * sample_rate
    }
  }
}

// Whether a position is still to come, and over a quarter of a gap from both the latest hit and the
// next. The hit may have been up to two hops before it was noticed.
pub spec fn is_in_gap(config: Config, now: Int, hits: EvenHits, position: Int) -> Bool {
  ahead = (position - now) * ticks_per_hop / config.hop_frames()
  after_hit = hits.hops_since_last * ticks_per_hop + ahead
  position >= now
    and 4 * (after_hit + 2 * ticks_per_hop) > hits.period
    and 4 * after_hit < 3 * hits.period
}

pub fn Standing.new() -> Standing { Standing {} }

pub fn Standing.add(edit self, beat: Placed) {
  claim @beats[0] == beat
  claim every age in 1..most_standing { @beats[age] == (old @beats)[age - 1] }

  for age in reverse 1..most_standing { @beats[age] = @beats[age - 1] }
  @beats[0] = beat
}

// Whether a beat that's still to come could be between the latest of these hits and the next. Later
// ones wait their turn, since a few gaps can't be timed well enough to judge them.
pub fn Standing.has_stray(self, config: Config, now: Position, hits: EvenHits) -> Bool {
  claim every age in 0..most_standing {
    if @beats[age] is some(beat) and is_in_gap(config, now, hits, beat.position) {
      result or hits.are_passage_of(beat.period)
    }
  }

  to_next_hit = hits.period - hits.hops_since_last * ticks_per_hop
  for entry in @beats {
    beat = entry else continue
    if beat.position < now or hits.are_passage_of(beat.period) { continue }
    frames = i32.of(beat.position - now) else continue
    ahead = Int(frames) * ticks_per_hop / config.hop_frames()
    if ahead < to_next_hit and hits.could_miss(ahead) { return true }
  }

  false
}
