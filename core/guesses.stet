// Keeps a score for every allowed tempo, by how well the onsets repeat at it, and says which leads.

import ./history { History, fade, variance_floor }
import ./settings { Config }
import ./units {
  Period, is_near_hint, is_same_tempo, max_period, peak_offset, ticks_per_hop, value_at,
}

// A guess is scored at lags of up to this many of its beats.
pub const scored_beats = 4

const guess_step = ticks_per_hop / scored_beats
const lag_count = scored_beats * max_period / ticks_per_hop + 3
const memory_hops = 400.0

// No guess leads at first, or a fast one would win before slower ones had heard a whole bar.
const warm_up_hops = 250

// Noise seldom scores this much.
const convincing_score = 0.2

// A lag fits about this well if it parts one pair of onsets in ten.
const heard_fit = 0.1

// Hits that take turns fit about this well if one is half as strong as the other.
const unaccented_fit = 0.8

// All else being equal, people tap at about 120 beats a minute.
const favorite_period = 50 * ticks_per_hop

// The tempo that's in use gets a head start on the others, and most of all on half and double its
// speed, which fit nearly any music that it does.
const reigning_bonus = 1.15
const octave_handicap = 0.85

// A hinted tempo may fit this much worse than the leader, and still be preferred.
const close_share = 0.85

pub type Guesses {
  pub readonly shortest: Period,
  pub readonly longest: Period,
  // The running mean of the newest strength times the one that's so many hops older.
  correlations: [F64; lag_count] = [0.0; lag_count],
  // The running mean of that older strength's square.
  variances: [F64; lag_count] = [0.0; lag_count],
  hops_to_warm_up: Size = warm_up_hops,
}

pub fn Guesses.new(config: Config) -> Guesses {
  Guesses {
    shortest: config.period_at(config.fastest_bpm),
    longest: config.period_at(config.slowest_bpm),
  }
}

// Call this after each hop is added to the history.
pub fn Guesses.learn(edit self, history: History) {
  if @hops_to_warm_up > 0 { @hops_to_warm_up -= 1 }

  newest = history.strengths[0]
  for lag in 0..lag_count {
    older = history.strengths[lag]
    @correlations[lag] = fade(@correlations[lag], newest * older, memory_hops)
    @variances[lag] = fade(@variances[lag], older * older, memory_hops)
  }
}

// Returns about 1 if the onsets repeat exactly with this period, and about 0 if they don't repeat.
pub fn Guesses.score(self, period: Size) -> F64 {
  require period <= max_period + guess_step

  var total = 0.0
  for beats in 1..=scored_beats { total += @fit(beats * period) }
  total / F64(scored_beats)
}

// Returns about 1 if the onsets are the same as they were `lag` ticks earlier.
fn Guesses.fit(self, lag: Size) -> F64 {
  require lag <= scored_beats * (max_period + guess_step)

  // Early in a song a long lag has seen few onsets, and dividing by the newest variance alone would
  // favor fast tempos.
  spread = ((@variances[0] + variance_floor) * (value_at(@variances, lag) + variance_floor)).sqrt()
  value_at(@correlations, lag) / spread
}

// Whether some of the onsets have come just one beat of this period apart.
pub fn Guesses.has_heard(self, period: Period) -> Bool { @fit(period) >= heard_fit }

// Whether hits that are a `gap` apart are much less alike than those that are a `period` apart, as
// when a hi-hat plays between the beats.
pub fn Guesses.is_accented(self, gap: Period, period: Period) -> Bool {
  @fit(gap) < unaccented_fit * @fit(period)
}

// Returns the best of the guesses that may lead, unless none of them is convincing.
pub fn Guesses.leader(self, reigning: Period?, may_lead: fn(Period) -> Bool) -> Period? {
  claim if result is some(period) { @shortest <= period <= @longest }

  if @hops_to_warm_up > 0 { return none }

  var best: Period? = none, best_merit = 0.0
  for period in @shortest..=@longest by guess_step {
    score = @score(period)
    if score < convincing_score or not may_lead(period) { continue }
    merit = score * @bar_bonus(period) * appeal(period) * loyalty(period, reigning)
    if merit > best_merit { (best, best_merit) = (period, merit) }
  }

  @refine(try best)
}

// Returns the best of the guesses near a hint that score more than their neighbors, however little.
pub fn Guesses.best_near(self, hint: Period) -> Period? {
  claim if result is some(period) { @shortest <= period <= @longest }

  var best: Period? = none, best_score = 0.0
  for period in @shortest..=@longest by guess_step {
    if not is_near_hint(hint, period) { continue }
    score = @score(period)
    is_peak = score >= max(@score(period - guess_step), @score(period + guess_step))
    if is_peak and score > best_score { (best, best_score) = (period, score) }
  }

  @refine(try best)
}

// Whether the onsets bear one period out nearly as well as another, whichever people would rather
// tap.
pub fn Guesses.is_close_to(self, period: Period, other: Period) -> Bool {
  @score(period) * @bar_bonus(period) >= close_share * @score(other) * @bar_bonus(other)
}

// Finds the best period between this guess and its neighbors, and within the allowed tempos.
fn Guesses.refine(self, guess: Period) -> Period {
  offset =
    peak_offset(@score(guess - guess_step), @score(guess), @score(guess + guess_step), guess_step)
  @nearest_allowed(guess + offset)
}

pub fn Guesses.nearest_allowed(self, period: Int) -> Period {
  max(@shortest, min(period, @longest))
}

// Syncopated hits often repeat best at three quarters of a beat, but only the true beat adds up to
// a bar of three or four that repeats.
fn Guesses.bar_bonus(self, period: Period) -> F64 { 0.3 + max(@fit(3 * period), @fit(4 * period)) }

// Returns 1 for the favorite tempo, and 0.64 for half or double that.
fn appeal(period: Period) -> F64 {
  ratio = F64(period) / F64(favorite_period)
  (2.0 / (ratio + 1.0 / ratio)).powi(2)
}

fn loyalty(period: Period, reigning: Period?) -> F64 {
  current = reigning else return 1.0
  if is_same_tempo(current, period) { return reigning_bonus }
  is_octave = is_same_tempo(2 * current, period) or is_same_tempo(current / 2, period)
  if is_octave { octave_handicap } else { 1.0 }
}
