// The units that the parts of the library share.
//
// A frame is one sample for each channel. Sound is analyzed in hops of about 10 ms, so everything
// after the filters works alike at any sample rate. A tick is a small fraction of a hop.

pub const hops_per_second = 100
pub const ticks_per_hop = 256

pub const min_period = 20 * ticks_per_hop   // 300 beats a minute
pub const max_period = 204 * ticks_per_hop  // 30 beats a minute, even if a hop is a little short

// The time from one beat to the next, in ticks.
pub type Period = Int where min_period <= it <= max_period

// Whether `other` is within 4% of `period`, which a listener takes for the same tempo.
pub fn is_same_tempo(period: Int, other: Int) -> Bool {
  require 0 <= period < 1 << 32, 0 <= other < 1 << 32

  25 * (other - period).abs() <= period
}

// Returns how far a period may be from its hint. A hint may be 3% off, and a few beats can only be
// timed to about a hop.
pub fn hint_reach(hint: Period) -> Size { hint / 32 + ticks_per_hop }

pub fn is_near_hint(hint: Period, period: Size) -> Bool {
  (period - hint).abs() <= hint_reach(hint)
}

// Reads between the entries of a series that has one for each hop.
pub fn value_at(series: [F64], ticks: Size) -> F64 {
  require ticks / ticks_per_hop + 1 < series.size

  hop = ticks / ticks_per_hop
  share = F64(ticks % ticks_per_hop) / F64(ticks_per_hop)
  series[hop] + share * (series[hop + 1] - series[hop])
}

// Given three scores that are `step` ticks apart, returns how far the top of a parabola through
// them is from the middle one. It looks no further than halfway to the others.
pub fn peak_offset(before: F64, middle: F64, after: F64, step: u16) -> Int {
  claim result.abs() <= step / 2

  bend = 2.0 * middle - before - after
  if not (bend > 0.0) { return 0 }
  reach = Int(step / 2)
  (F64(step) * (after - before) / (2.0 * bend)).round().to_int_clamped(-reach, reach)
}
