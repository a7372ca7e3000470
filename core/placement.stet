// Keeps track of where the beats fall, and moves them onto offbeats that are steadily louder.

import ./accents { Accents }
import ./history { History, smoothing_delay_hops }
import ./phase { Age, find_beat, is_in_step, offbeat_of }
import ./pulse { Pulse }
import ./units { Period, ticks_per_hop }

// An onset is found at the end of its hop, which is on average this long after it began.
const onset_delay = ticks_per_hop * 3 / 4

pub type Placement { beat_age: Age? = none, accents: Accents = Accents.new() }

pub fn Placement.new() -> Placement { Placement {} }

// Has the next beat be placed with no head start for staying in step.
pub fn Placement.forget_beat(edit self) { @beat_age = none }

// Call this before each hop's beat is placed. Returns true if it moved the beats.
pub fn Placement.move_to_louder_offbeats(edit self, pulse: Pulse, period: Period) -> Bool {
  if not pulse.is_on_at(period) { @accents = Accents.new() }
  previous = @beat_age else return false
  if not @accents.favor_offbeats() { return false }
  @accents.swap_sides()
  @beat_age = offbeat_of(previous, period)
  true
}

// Returns how many ticks before the hop's end the latest beat was, given the power of the hop's
// onset. The comb looks for that beat, unless its age is known.
pub fn Placement.place(
  edit self,
  history: History,
  period: Period,
  power: F64,
  known: Age?,
) -> u16 {
  proved require if known is some(age) { ticks_per_hop <= age < period + ticks_per_hop }

  // It takes over three hops for a beat to be heard.
  claim 13 * ticks_per_hop / 4 <= result < period + 17 * ticks_per_hop / 4

  age = known else find_beat(history, period, @beat_age, @accents.hold_beats())
  if not is_in_step(age, @beat_age, period) { @accents = Accents.new() }
  @accents.hear(power, period, age)
  @beat_age = age
  u16(age + smoothing_delay_hops * ticks_per_hop + onset_delay)
}
