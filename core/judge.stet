// Judges by the latest hits which tempos the beats may have, and whether they're in step.

import ./evidence { Evidence }
import ./hits { EvenHits }
import ./pulse { Pulse }
import ./units { Period, is_near_hint, is_same_tempo, ticks_per_hop }

// What's known in one hop.
pub data Judge {
  evidence: read Evidence,
  // The latest hits, if they're even. This is worked out once, since every guess is judged by it.
  even: EvenHits?,
  pulse: Pulse,
  hint: Period? = none,
  // Whether the beats' tempo is from a quick start that may only have been a count-in.
  is_on_trial: Bool = false,
}

// Only a tempo that suits the hits can have beats. One that doesn't is just doubted until there
// have been enough hits to be sure.
pub type Verdict = suits | doubted | ruled_out

pub fn Judge.verdict(self, period: Period) -> Verdict {
  claim if result == :suits and @even is some(sure) and sure.gaps >= 6 {
    sure.divide(period) or @pulse.is_half_time(period, sure)
  }

  if @doubles_slow_hits(period) {
    return if @evidence.hits.are_enough() { :ruled_out } else { :doubted }
  }

  hits = @even else return :suits
  if is_same_tempo(hits.period, period) { return :suits }

  // This can't wait until the hits are sure, since finding the old tempo would end a long break.
  is_barred = @is_barred_passage(hits, period)
  if not hits.are_sure() {
    return if is_barred or @outruns_few_hits(hits, period) { :doubted } else { :suits }
  }

  // Beats that don't match even hits either skip some of them, or fall between them.
  is_excused = if hits.carry(period) { @may_skip(hits, period) } else { @is_passage(hits, period) }
  if is_excused and not is_barred { :suits } else { :ruled_out }
}

pub fn Judge.allows(self, period: Period) -> Bool { @verdict(period) == :suits }

// Whether this is a new tempo at double the speed of slow hits, even or not, and nothing has been
// played at it. A sound that's too faint to be a hit still counts, if the onsets bear it out.
fn Judge.doubles_slow_hits(self, period: Period) -> Bool {
  not @pulse.last_had(period)
    and @evidence.hits.are_doubled_by(period)
    and not (@evidence.guesses.has_heard(period) and @evidence.is_heard_lately(period))
}

// Whether the hits are a half-time passage of the beats' tempo, and so may have beats between them.
fn Judge.is_passage(self, hits: EvenHits, period: Period) -> Bool {
  @pulse.last_had(period) and hits.are_passage_of(period)
}

// Whether the hits would begin such a passage when there can't be one, which is after a long break
// or while the tempo is on trial.
fn Judge.is_barred_passage(self, hits: EvenHits, period: Period) -> Bool {
  (@pulse.is_in_long_break() or @is_on_trial)
    and @pulse.last_had(period)
    and is_same_tempo(hits.period, 2 * period)
    and (hits.come_first or hits.gaps >= 2)
}

// Beats may skip hits in a double-time passage, at half their speed if that's hinted, or if some
// hits stand out from the rest.
fn Judge.may_skip(self, hits: EvenHits, period: Period) -> Bool {
  @pulse.last_had(period)
    or (@is_hinted(period) and hits.are_double(period))
    or @evidence.guesses.is_accented(hits.period, period)
}

// A few long gaps may only be a sparse bar. They cast doubt on a new, faster tempo if they're all
// that there's been, or if its own beat was never heard.
fn Judge.outruns_few_hits(self, hits: EvenHits, period: Period) -> Bool {
  not @pulse.last_had(period)
    and period <= hits.period
    and (hits.come_first or (hits.gaps >= 2 and not @evidence.guesses.has_heard(period)))
}

pub fn Judge.is_hinted(self, period: Size) -> Bool {
  @hint is some(hint) and is_near_hint(hint, period)
}

// Whether beats that should land on even hits would fall between them. The comb takes several beats
// to notice that the hits have moved to where there were none.
//
// The next beat is judged as it was measured, so that a pulse isn't lost for a near miss. It takes
// more to find one. The first beat that would be announced with this lead also has to pass the test
// that waiting beats get, or it would only be taken back.
pub fn Judge.is_out_of_step(self, period: Period, since_beat: u16, lead_hops: u8) -> Bool {
  hits = @even else return false
  if not (hits.are_sure() and hits.carry(period)) { return false }

  next = period - Int(since_beat)
  if hits.miss(next, :as_measured) { return true }
  if @pulse.is_on() { return false }

  lead = Int(lead_hops) * ticks_per_hop
  hits.miss(lead + (next - lead).floor_mod(period), :at_worst)
}
