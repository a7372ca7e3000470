// Lets the beats begin with no wait, once a run of onsets has borne a hint out. The run then gives
// them their tempo and their place, until the scores have caught up with it.

import ./evidence { Confidence, Evidence }
import ./judge { Judge }
import ./phase { Age }
import ./pulse { finding_confidence }
import ./runs { Run, run_of_beats, run_of_even_hits }
import ./units { Period, ticks_per_hop }

// The tempo is on trial until it's been heard lately for this many half beats. That takes two more
// of its beats, since each is heard lately for four.
const trial_half_beats = 11

// A longer lead holds beats back for no more than this many hops from the run's first onset.
const longest_hold_hops = 300

pub spec data HopCount { hops: Int }

pub type QuickStart {
  // The onsets that it was made from, for as long as they guide the beats.
  run: Run? = none,
  // The lead that it was made with.
  lead_hops: Size = 0,
  // Until these have run out, the run may only have been a count-in, and has no half-time passage.
  trial_hops: Size = 0,
  // How long ago it was made, if one was.
  age: ProofOnly<HopCount?> = proof_only(none),
}
  // The run's first onset came before the quick start was made.
  claim if @run is some(run) { @age is some(age) and age.hops * ticks_per_hop < run.first }

pub spec fn QuickStart.was_made(self) -> Bool { @age is not none }

// Whether it was made in the latest hop, with this lead.
pub spec fn QuickStart.was_just_made(self, lead_hops: Int) -> Bool {
  @age is some(age) and age.hops == 0 and @lead_hops == lead_hops
}

// Whether it was made less than 3 s ago, with a shorter lead than this.
pub spec fn QuickStart.may_hold_back(self, lead_hops: Int) -> Bool {
  @age is some(age) and age.hops < 300 and @lead_hops < lead_hops
}

// Whether it's the same one as before, or still none, after this many more hops.
pub spec fn QuickStart.carries_on(self, before: QuickStart, hops: Int) -> Bool {
  earlier = before.age else return @age is none
  @age is some(age) and age.hops == earlier.hops + hops and @lead_hops == before.lead_hops
}

// Returns one that hasn't been made, and so has no effect.
pub fn QuickStart.new() -> QuickStart { QuickStart {} }

// Call this first in each hop. Until beats have begun, it looks for a new run every time, so one
// that gave no pulse is forgotten.
pub fn QuickStart.follow(edit self, judge: Judge, lead_hops: Size) {
  if judge.pulse.has_begun() {
    @run = @run?.advance(judge.evidence.history)
    @age = proof_only(if @age is some(age) { HopCount { hops: age.hops + 1 } } else { none })
  } else {
    self = QuickStart.make(judge, lead_hops) else QuickStart.new()
  }
}

fn QuickStart.make(judge: Judge, lead_hops: Size) -> QuickStart? {
  hint = try judge.hint
  history = judge.evidence.history
  run = try (run_of_even_hits(history, hint, judge.even) else run_of_beats(history, hint))

  // So few beats can put a tempo that's just allowed a little outside.
  period = judge.evidence.guesses.nearest_allowed(run.period)
  if 3 * (period - run.period).abs() > 2 * ticks_per_hop { return none }
  if not judge.allows(period) or run.is_too_short_for(period, lead_hops, lag: 0) { return none }

  trial_hops = trial_half_beats * period / (2 * ticks_per_hop)
  QuickStart { run, lead_hops, trial_hops, age: proof_only(HopCount { hops: 0 }) }
}

// Stops the run from guiding the beats, when they're to go elsewhere. The trial goes on.
pub fn QuickStart.end_run(edit self) { @run = none }

// Returns the run's tempo, while it lasts.
pub fn QuickStart.tempo(self, evidence: Evidence) -> Period? {
  evidence.guesses.nearest_allowed((try @run).period)
}

// Returns the age of the run's latest beat, while it lasts.
pub fn QuickStart.beat_age(self, period: Period) -> Age? { @run?.beat_age(period) }

// The scores may not yet show the run, which is enough to find the pulse.
pub fn QuickStart.raise(self, scored: Confidence) -> Confidence {
  if @run is not none and scored < finding_confidence { finding_confidence } else { scored }
}

// Whether the lead has grown since it was made, to one that its few onsets can't support yet.
pub fn QuickStart.holds_back(self, evidence: Evidence, period: Period, lead_hops: Size) -> Bool {
  run = @run else return false
  if lead_hops <= @lead_hops or run.first > longest_hold_hops * ticks_per_hop { return false }

  // The tempo only glides toward the run's, so it may not yet have gained from the latest onset.
  lag = u16((period - evidence.guesses.nearest_allowed(run.period)).abs())
  run.is_too_short_for(period, lead_hops, lag)
}

// Call this once a hop's tempo has been chosen.
pub fn QuickStart.count_trial(edit self, evidence: Evidence, period: Period) {
  if @is_on_trial() and evidence.is_heard_lately(period) { @trial_hops -= 1 }
}

pub fn QuickStart.is_on_trial(self) -> Bool { @trial_hops > 0 }
