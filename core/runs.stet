// Finds and follows the run of onsets that a quick start is made from. Those are a song's first few
// beats at the hinted tempo, before the guesses have heard enough.

import ./history { History, history_hops, smoothing_delay_hops }
import ./hits { EvenHits }
import ./phase { Age }
import ./units {
  Period, hint_reach, is_near_hint, is_same_tempo, peak_offset, ticks_per_hop, value_at,
}

// A time that fits in the history.
type Ticks = Int where 0 < it < history_hops * ticks_per_hop

// Onsets that fall on a few beats by chance are given away by the others in this many beats.
const compared_beats = 8

// The time between two onsets. The longest is well over the longest period.
type Gap = Int where 0 < it <= history_hops / (compared_beats + 1) * ticks_per_hop

// Onsets that are about a period apart, with the ages of the first and the latest.
pub data Run { period: Gap, first: Ticks, latest: Gap }

// A weaker onset in the history is a flutter in the background.
const least_onset = 0.05

// The flutter of deep noise makes hits that can be even by chance, but they're weaker than this.
const clear_hit = 0.15

// Weaker beats are too faint to place from so few, since the end of a note can be as strong.
const clear_beat = 0.2

// A beat is at least this strong compared to the others. If not, the run is likely a simple ratio
// of the real tempo, and falls on beats and offbeats by turns.
const least_share = 0.6

// The first beats repeat about this well if a few stray onsets came before or between them.
const least_repetition = 0.5

// An onset may be this far from where the others say it should be.
const leeway = 3 * ticks_per_hop

// The scores have caught up with a run by this long after its fifth onset.
const catch_up = 400 * ticks_per_hop

// Returns the run of four even hits at the hinted tempo, if little else has been heard.
pub fn run_of_even_hits(history: History, hint: Period, even: EvenHits?) -> Run? {
  hits = try even

  // Only three need have been noticed, since the sound that a seek lands in can hide the first.
  needed_gaps = if hits.come_first { 2 } else { 3 }
  if hits.gaps < needed_gaps { return none }
  hit_age = (hits.hops_since_last - smoothing_delay_hops) * ticks_per_hop
  run = try run_back_from(history, hint, try onset_near(history, hit_age, leeway), 3)
  weakest = try run.strengths(history)[..3].min()
  if weakest < clear_hit or not is_same_tempo(hits.period, run.period) { return none }
  stands_out = hits.come_first or repetition(history, run.period, weakest) >= least_repetition
  if stands_out { run } else { none }
}

// Returns the run of five beats at the hinted tempo, if they stand out from what's between them.
pub fn run_of_beats(history: History, hint: Period) -> Run? {
  // The strongest four say where the beats fall, since an offbeat may be the first to reach five.
  var best: Run? = none, typical = clear_beat
  for age in ticks_per_hop..=hint + hint_reach(hint) by ticks_per_hop {
    latest = onset_near(history, age, 0) else continue
    run = run_back_from(history, hint, latest, 3) else continue
    mean = run.strengths(history).sum() / 4.0
    if mean > typical { (best, typical) = (run, mean) }
  }

  four = try best
  if four.strengths(history).any(strength => strength < least_share * typical) { return none }
  five = try run_back_from(history, hint, four.latest, 4)
  if repetition(history, five.period, typical) >= least_repetition { five } else { none }
}

// Returns the strengths of the latest four onsets.
fn Run.strengths(self, history: History) -> [F64; 4] {
  var strengths = [0.0; 4]
  for beat in 0..4 {
    strengths[beat] = value_at(history.strengths, @latest + beat * @period)
  }

  strengths
}

// Returns about 1 if the onsets of the last few beats repeat those of a beat earlier. None counts
// as stronger than the ceiling, or the start of the sound would outweigh all the rest.
fn repetition(history: History, period: Gap, ceiling: F64) -> F64 {
  lag = (period + ticks_per_hop / 2) / ticks_per_hop
  var product = 0.0, later_power = 0.0, earlier_power = 0.0
  for age in 0..compared_beats * lag {
    later = min(history.strengths[age], ceiling)
    earlier = min(history.strengths[age + lag], ceiling)
    product += later * earlier
    later_power += later * later
    earlier_power += earlier * earlier
  }

  product / (later_power * earlier_power).sqrt()
}

// Follows this many gaps back from the latest onset, and returns their run if it's near the hint.
fn run_back_from(history: History, hint: Period, latest: Ticks, gaps: u8) -> Run? {
  var run = Run { period: hint, first: latest, latest: try Gap.of(latest) }
  for gap in 1..=Int(gaps) {
    expected = run.first + run.period
    reach = if gap == 1 { hint_reach(hint) + leeway } else { leeway }
    onset = try onset_near(history, expected, reach)

    // The oldest may be where a seek landed, just beside a hit, so it has less say.
    nudged = onset.clamp(expected - ticks_per_hop, expected + ticks_per_hop)
    first = try Ticks.of(if gap == gaps { nudged } else { onset })
    run = Run { ..run, period: try Gap.of((first - latest) / gap), first }
  }

  if is_near_hint(hint, run.period) { run } else { none }
}

// Returns the age of the strongest onset that has peaked within reach of this age.
fn onset_near(history: History, age: Int, reach: Size) -> Ticks? {
  require -leeway <= age < 1 << 32, reach < 1 << 32

  strengths = history.strengths
  var best: Int? = none, best_strength = least_onset
  youngest = max((age - reach) / ticks_per_hop, 1)
  oldest = min((age + reach).ceil_div(ticks_per_hop), history_hops - 2)
  for hop in youngest..=oldest {
    (after, strength, before) = (strengths[hop - 1], strengths[hop], strengths[hop + 1])
    if strength <= best_strength or strength < max(before, after) { continue }
    best = hop * ticks_per_hop + peak_offset(after, strength, before, ticks_per_hop)
    best_strength = strength
  }

  Ticks.of(try best)
}

// Returns the age of the latest beat, which may be too young to have joined the run. A comb over so
// few beats could be drawn to the start of the sound instead.
pub fn Run.beat_age(self, period: Period) -> Age {
  claim ticks_per_hop <= result < period + ticks_per_hop

  ticks_per_hop + (@latest - ticks_per_hop).floor_mod(period)
}

// Whether beats that are announced with this lead could be a quarter of a beat out, as very fast
// ones can with a long lead. The run can be timed two hops out, and their period may be `lag` ticks
// further out.
pub fn Run.is_too_short_for(self, period: Period, lead_hops: Size, lag: u16) -> Bool {
  span = @first - @latest
  spans_ahead = F64(lead_hops + period / ticks_per_hop) / F64(span / ticks_per_hop)
  spans_ahead * F64(2 * ticks_per_hop + lag * span / period) > F64(period / 4)
}

// Returns the run as it is a hop later, until an onset is missing or the scores have caught up.
pub fn Run.advance(self, history: History) -> Run? {
  first = try Ticks.of(@first + ticks_per_hop)
  latest = try Gap.of(@latest + ticks_per_hop)
  if first > 4 * @period + catch_up { return none }

  // The next onset is looked for once even a late one would have peaked.
  if latest - @period <= leeway + ticks_per_hop { return Run { ..self, first, latest } }
  next = try onset_near(history, latest - @period, leeway)
  gaps = max((first - next + @period / 2) / @period, 1)
  Run { period: try Gap.of((first - next) / gaps), first, latest: try Gap.of(next) }
}
