// Keeps whether the player has a pulse, and what's remembered of one that was lost. The announcer
// owns it, and the other parts only read it.

import ./hits { EvenHits }
import ./settings { Config }
import ./units { Period, is_same_tempo }

// These are apart so that a confidence that hovers doesn't make the notices flicker.
pub const finding_confidence = 0.25
pub const losing_confidence = 0.12

// Once the pulse has been lost for this long, nothing is a half-time passage of the old tempo.
const long_break_ms = 10_000

pub type Pulse {
  // The tempo that the player was last given, once beats have begun.
  pub readonly last_tempo: Period? = none,
  // For how many hops there has been no pulse, counting no further than a long break.
  pub readonly hops_lost: Size = 0,
  pub readonly long_break_hops: Size,
}
  claim @hops_lost <= @long_break_hops and @long_break_hops > 0

// Whether the player's beats last had this period, and the hits are at half of its speed.
pub spec fn Pulse.is_halved(self, period: Int, hits: EvenHits) -> Bool {
  @last_tempo is some(last) and 25 * (period - last).abs() <= last and hits.are_half_of(period)
}

// Whether such hits are a passage, and not yet taken for a song of their own.
pub spec fn Pulse.is_half_time(self, period: Int, hits: EvenHits) -> Bool {
  @is_halved(period, hits) and hits.gaps + 1 < 20 and @hops_lost < @long_break_hops
}

pub fn Pulse.new(config: Config) -> Pulse {
  Pulse { long_break_hops: config.hops_in(long_break_ms) }
}

// Call this for each hop that ends with a pulse.
pub fn Pulse.mark_on(edit self, tempo: Period) {
  @last_tempo = tempo
  @hops_lost = 0
}

// Call this for each of the other hops.
pub fn Pulse.mark_lost(edit self) {
  if @hops_lost < @long_break_hops { @hops_lost += 1 }
}

// Whether a pulse has been found since the start, the last seek or the last sustained silence.
pub fn Pulse.has_begun(self) -> Bool { @last_tempo is not none }

// Whether the last notice was a "found".
pub fn Pulse.is_on(self) -> Bool { @has_begun() and @hops_lost == 0 }

// Returns none unless the pulse is on.
pub fn Pulse.tempo(self) -> Period? {
  if @is_on() { @last_tempo } else { none }
}

pub fn Pulse.is_on_at(self, period: Period) -> Bool { @is_on() and @last_had(period) }

// Whether this is the tempo that the player was last given, even if the pulse has since been lost.
pub fn Pulse.last_had(self, period: Period) -> Bool {
  @last_tempo is some(last) and is_same_tempo(last, period)
}

pub fn Pulse.is_in_long_break(self) -> Bool { @hops_lost >= @long_break_hops }
