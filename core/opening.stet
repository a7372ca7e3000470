// Looks for a song's first few beats at the hinted tempo, before the guesses have heard enough.

import ./history { History, history_hops, smoothing_delay_hops }
import ./hits { EvenHits }
import ./units { Period, hint_reach, is_near_hint, is_same_tempo, peak_offset, ticks_per_hop }

// A time that fits in the history.
type Ticks = Int where 0 < it < history_hops * ticks_per_hop

// Onsets that are about a period apart, with the ages of the first and the latest.
pub data Run { period: Ticks, first: Ticks, latest: Ticks }

// A weaker onset in the history is a flutter in the background.
const least_onset = 0.05

// An onset may be this far from where the others say it should be.
const leeway = 3 * ticks_per_hop

// The scores have caught up with a run by this long after its fifth onset.
const catch_up = 400 * ticks_per_hop

// Returns the run of four even hits at the hinted tempo, if they're all that's been heard.
pub fn opening_pulse(history: History, hint: Period, even: EvenHits?) -> Run? {
  hits = try even

  // Only three need have been noticed, since the sound that a seek lands in can hide the first.
  if not hits.come_first or hits.gaps < 2 { return none }
  hit_age = (hits.hops_since_last - smoothing_delay_hops) * ticks_per_hop
  run = try trace(history, hint, try onset_near(history, hit_age, leeway), 3)
  if is_same_tempo(hits.period, run.period) { run } else { none }
}

// Follows this many gaps back from the latest onset, and returns their run if it's near the hint.
fn trace(history: History, hint: Period, latest: Ticks, gaps: u8) -> Run? {
  var run = Run { period: hint, first: latest, latest }
  for gap in 1..=Int(gaps) {
    expected = run.first + run.period
    reach = if gap == 1 { hint_reach(hint) + leeway } else { leeway }
    onset = try onset_near(history, expected, reach)

    // The oldest may be where a seek landed, just beside a hit, so it has less say.
    nudged = onset.clamp(expected - ticks_per_hop, expected + ticks_per_hop)
    first = try Ticks.of(if gap == gaps { nudged } else { onset })
    run = Run { period: try Ticks.of((first - latest) / gap), first, latest }
  }

  if is_near_hint(hint, run.period) { run } else { none }
}

// Returns the age of the strongest onset that has peaked within reach of this age.
fn onset_near(history: History, age: Int, reach: Size) -> Ticks? {
  require -leeway <= age < 1 << 32, reach < 1 << 32

  strengths = history.strengths
  var best: Int? = none, best_strength = least_onset
  youngest = max((age - reach) / ticks_per_hop, 1)
  oldest = min((age + reach).ceil_div(ticks_per_hop), history_hops - 2)
  for hop in youngest..=oldest {
    (after, strength, before) = (strengths[hop - 1], strengths[hop], strengths[hop + 1])
    if strength <= best_strength or strength < max(before, after) { continue }
    best = hop * ticks_per_hop + peak_offset(after, strength, before, ticks_per_hop)
    best_strength = strength
  }

  Ticks.of(try best)
}

// Returns the run as it is a hop later, until an onset is missing or the scores have caught up.
pub fn Run.advance(self, history: History) -> Run? {
  first = try Ticks.of(@first + ticks_per_hop)
  latest = try Ticks.of(@latest + ticks_per_hop)
  if first > 4 * @period + catch_up { return none }

  // The next onset is looked for once even a late one would have peaked.
  if latest - @period <= leeway + ticks_per_hop { return Run { ..self, first, latest } }
  next = try onset_near(history, latest - @period, leeway)
  gaps = max((first - next + @period / 2) / @period, 1)
  Run { period: try Ticks.of((first - next) / gaps), first, latest: next }
}
