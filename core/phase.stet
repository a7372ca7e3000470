// Finds where the beats fall, by laying a comb with a tooth for each beat over the recent onsets.

import ./history { History }
import ./units { Period, max_period, peak_offset, ticks_per_hop, value_at }

// How many ticks ago a beat was in the history.
pub type Age = Int where 0 <= it <= max_period + 2 * ticks_per_hop

const teeth = 8
const tooth_decay = 0.8  // Older beats count for less, since the tempo may have drifted.

// Staying in step gets a head start, or the beats would hop onto the offbeats and back.
const in_step_bonus = 1.5

// Returns the age of the latest beat. `previous` is what this returned for the hop before. If
// the beats are held, they don't go to the offbeats of that.
pub fn find_beat(history: History, period: Period, previous: Age?, is_held: Bool = false) -> Age {
  claim ticks_per_hop / 2 <= result < period + 3 * ticks_per_hop / 2

  var best: Age = ticks_per_hop, best_merit = -F64.infinity()
  for age in ticks_per_hop..period + ticks_per_hop by ticks_per_hop {
    if is_held and is_in_step(offbeat_of(age, period), previous, period) { continue }
    bonus = if is_in_step(age, previous, period) { in_step_bonus } else { 1.0 }
    merit = comb(history, period, age) * bonus
    if merit > best_merit { (best, best_merit) = (age, merit) }
  }

  before = comb(history, period, best - ticks_per_hop)
  after = comb(history, period, best + ticks_per_hop)
  best + peak_offset(before, comb(history, period, best), after, ticks_per_hop)
}

// Returns the age of the latest offbeat, which is halfway between two beats.
pub fn offbeat_of(age: Age, period: Period) -> Age { (age + period / 2) % period }

// Whether this age carries on the beats that had the previous one a hop ago.
pub fn is_in_step(age: Age, previous: Age?, period: Period) -> Bool {
  previous is some(earlier) and is_same_phase(age, earlier + ticks_per_hop, period)
}

fn comb(history: History, period: Period, age: Age) -> F64 {
  var total = 0.0, weight = 1.0
  for tooth in 0..teeth {
    total += weight * value_at(history.strengths, age + tooth * period)
    weight *= tooth_decay
  }

  total
}

// Whether two ages are within an eighth of a beat of each other, give or take whole beats.
fn is_same_phase(age: Size, other: Size, period: Period) -> Bool {
  apart = (age - other).floor_mod(period)
  min(apart, period - apart) <= period / 8
}
