// Remembers the beats that the player is waiting for, so that the hits can still prove them wrong.

import ./announcer { Position }
import ./hits { EvenHits, passage_gaps }
import ./settings { Config }
import ./units { Period, is_same_tempo, ticks_per_hop }

// No more beats of the fastest tempo fit in the longest warning.
pub const most_standing = 11

// A beat, and the period that it was placed by.
pub data Placed { position: Int, period: Period }

pub type Standing {
  // The latest beats since the pulse was found. The newest comes first.
  pub readonly beats: [Placed?; most_standing] = [none; most_standing],
  // How far ahead a beat may have been announced, whether or not one was. It only shrinks as time
  // passes, so it can be longer than the warning in use.
  reach_hops: Size = 0,
}

// Whether the beats are no later than the last one, and older by a beat at 300 BPM or more each.
pub spec fn Standing.trails(self, last_beat: Int?, sample_rate: Int) -> Bool {
  every age in 0..most_standing {
    if @beats[age] is some(beat) {
      last_beat is some(last) and 5 * (last - beat.position) >= age * sample_rate
    }
  }
}

// Whether a position is still to come, and over a quarter of a gap from both the latest hit and the
// next. The hit may have been up to two hops before it was noticed.
pub spec fn is_in_gap(config: Config, now: Int, hits: EvenHits, position: Int) -> Bool {
  ahead = (position - now) * ticks_per_hop / config.hop_frames()
  after_hit = hits.hops_since_last * ticks_per_hop + ahead
  position >= now
    and 4 * (after_hit + 2 * ticks_per_hop) > hits.period
    and 4 * after_hit < 3 * hits.period
}

pub fn Standing.new() -> Standing { Standing {} }

pub fn Standing.add(edit self, beat: Placed) {
  claim @beats[0] == beat
  claim every age in 1..most_standing { @beats[age] == (old @beats)[age - 1] }

  for age in reverse 1..most_standing { @beats[age] = @beats[age - 1] }
  @beats[0] = beat
}

// Call this at the end of each hop with a pulse, with the warning that it had.
pub fn Standing.end_hop(edit self, lead_hops: Size) {
  @reach_hops = max(@reach_hops - 1, lead_hops)
}

// Whether these hits mean that the beats have to be taken back. The tempo was `before` in the last
// hop, and is `period` in this one.
//
// The two reasons measure the beats differently. A stray is looked for in the list, but the end of
// a passage goes by their reach, as NOTES.md says. Going by the list there too would change the
// events, since the reach can pass the end when no beat between the hits does.
pub fn Standing.must_be_taken_back(
  self,
  config: Config,
  now: Position,
  hits: EvenHits,
  before: Period,
  period: Period,
) -> Bool {
  forbid_strays = hits.are_sure() and not hits.are_passage_of(period)
  (forbid_strays and @has_stray(config, now, hits)) or @may_outlast_passage(hits, before, period)
}

// Whether a beat that's still to come could be between the latest of these hits and the next. Later
// ones wait their turn, since a few gaps can't be timed well enough to judge them.
fn Standing.has_stray(self, config: Config, now: Position, hits: EvenHits) -> Bool {
  claim every age in 0..most_standing {
    if @beats[age] is some(beat) and is_in_gap(config, now, hits, beat.position) {
      result or hits.are_passage_of(beat.period)
    }
  }

  to_next_hit = hits.period - hits.hops_since_last * ticks_per_hop
  for entry in @beats {
    beat = entry else continue
    if beat.position < now or hits.are_passage_of(beat.period) { continue }
    frames = i32.of(beat.position - now) else continue
    ahead = Int(frames) * ticks_per_hop / config.hop_frames()
    if ahead < to_next_hit and hits.miss(ahead, :at_worst) { return true }
  }

  false
}

// Whether a new tempo has just taken over from one that had beats between these hits, and those may
// have been announced past the end of a half-time passage.
fn Standing.may_outlast_passage(self, hits: EvenHits, before: Period, period: Period) -> Bool {
  if is_same_tempo(before, period) or hits.carry(before) { return false }

  to_end = (passage_gaps - hits.gaps) * hits.period - hits.hops_since_last * ticks_per_hop
  (to_end + hits.period / 4) / ticks_per_hop < @reach_hops
}
