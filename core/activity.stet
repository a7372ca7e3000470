// Notices whether anything is still being played. The scores can't tell, since they remember a
// rhythm for seconds after it has stopped.

import math
import ./history { fade }
import ./units { Period, max_period, ticks_per_hop }

// A pulse is only found if something was played within this many of its beats.
const idle_beats = 2

// A hit's onset can still be heard this many hops after it began.
const lingering_hops = 3

const kept_hops = idle_beats * max_period / ticks_per_hop
const memory_hops = 400.0

// Onsets with less than this share of the usual are the flutter of what's left. No fixed strength
// would do, since hiss can flutter as strongly as a faint pulse plays.
const least_share = 0.125

pub type Activity {
  // The square of each hop's hit strength. The newest comes first.
  squares: [F64; kept_hops] = [0.0; kept_hops],
  usual: F64 = 0.0,
}

pub fn Activity.new() -> Activity { Activity {} }

pub fn Activity.hear(edit self, hit_strength: F64) {
  for age in reverse 1..kept_hops { @squares[age] = @squares[age - 1] }
  @squares[0] = hit_strength * hit_strength
  @usual = fade(@usual, @squares[0], memory_hops)
}

// Whether something has been played in the last two beats of this period.
pub fn Activity.is_playing(self, period: Period) -> Bool {
  recent = @squares[..idle_beats * period / ticks_per_hop - lingering_hops]
  math.sum(recent) > least_share * @usual * F64(recent.size)
}
