// Keeps a score for every allowed tempo, by how well the onsets repeat at it, and says which leads.

import ./history { History, fade, variance_floor }
import ./settings { Config }
import ./units { Period, is_same_tempo, max_period, peak_offset, ticks_per_hop, value_at }

// A guess is scored at lags of up to this many of its beats.
pub const scored_beats = 4

const guess_step = ticks_per_hop / scored_beats
const lag_count = scored_beats * max_period / ticks_per_hop + 3
const memory_hops = 400.0

// Noise seldom scores this much.
const convincing_score = 0.2

// All else being equal, people tap at about 120 beats a minute.
const favorite_period = 50 * ticks_per_hop

// The tempo that's in use gets a head start on the others, and most of all on half and double its
// speed, which fit nearly any music that it does.
const reigning_bonus = 1.15
const octave_handicap = 0.85

pub type Guesses {
  shortest: Period,
  longest: Period,
  // The running mean of the newest strength times the one that's so many hops older.
  correlations: [F64; lag_count] = [0.0; lag_count],
}

pub fn Guesses.new(config: Config) -> Guesses {
  Guesses {
    shortest: config.period_at(config.fastest_bpm),
    longest: config.period_at(config.slowest_bpm),
  }
}

// Call this after each hop is added to the history.
pub fn Guesses.learn(edit self, history: History) {
  newest = history.strengths[0]
  for lag in 0..lag_count {
    @correlations[lag] = fade(@correlations[lag], newest * history.strengths[lag], memory_hops)
  }
}

// Returns about 1 if the onsets repeat exactly with this period, and about 0 if they don't repeat.
pub fn Guesses.score(self, period: Size) -> F64 {
  require period <= max_period + guess_step

  var total = 0.0
  for beats in 1..=scored_beats { total += value_at(@correlations, beats * period) }
  total / F64(scored_beats) / (@correlations[0] + variance_floor)
}

// Returns the best guess, unless none is convincing.
pub fn Guesses.leader(self, reigning: Period?) -> Period? {
  var best: Period? = none, best_merit = 0.0
  for period in @shortest..=@longest by guess_step {
    score = @score(period)
    if score < convincing_score { continue }
    merit = score * appeal(period) * loyalty(period, reigning)
    if merit > best_merit { (best, best_merit) = (period, merit) }
  }

  @refine(try best)
}

// Finds the best period between this guess and its neighbors, and within the allowed tempos.
fn Guesses.refine(self, guess: Period) -> Period {
  offset =
    peak_offset(@score(guess - guess_step), @score(guess), @score(guess + guess_step), guess_step)
  max(@shortest, min(guess + offset, @longest))
}

// Returns 1 for the favorite tempo, and 0.64 for half or double that.
fn appeal(period: Period) -> F64 {
  ratio = F64(period) / F64(favorite_period)
  (2.0 / (ratio + 1.0 / ratio)).powi(2)
}

fn loyalty(period: Period, reigning: Period?) -> F64 {
  current = reigning else return 1.0
  if is_same_tempo(current, period) { return reigning_bonus }
  is_octave = is_same_tempo(2 * current, period) or is_same_tempo(current / 2, period)
  if is_octave { octave_handicap } else { 1.0 }
}
