// Keeps all that's been heard of the rhythm, and measures how well that bears a tempo out.

import math
import ./activity { Activity }
import ./guesses { Guesses, scored_beats }
import ./history { History, variance_floor }
import ./hits { Hits }
import ./onsets { Onset }
import ./settings { Config }
import ./units { Period, ticks_per_hop }

pub type Confidence = F64 where 0.0 <= it <= 1.0

const recent_hops = 300

// Faint sounds between the beats make double speed fit about this well.
const faint_fit = 0.05

pub type Evidence {
  pub readonly history: History,
  pub readonly guesses: Guesses,
  pub readonly hits: Hits,
  pub readonly activity: Activity,
}
  // The hits and the guesses allow the same tempos.
  claim @hits.shortest == @guesses.shortest and @hits.longest == @guesses.longest

pub fn Evidence.new(config: Config) -> Evidence {
  Evidence {
    history: History.new(),
    guesses: Guesses.new(config),
    hits: Hits.new(config),
    activity: Activity.new(),
  }
}

// Takes a hop's onset.
pub fn Evidence.hear(edit self, onset: Onset) {
  @history.push(onset.strength)
  @guesses.learn(@history)
  @hits.hear(onset.hit_strength)
  @activity.hear(onset.hit_strength)
}

// The guess's score is steady but slow to fall, so the last few seconds have to agree with it.
pub fn Evidence.confidence(self, period: Period) -> Confidence {
  fit = min(@guesses.score(period), @recent_fit(period))
  if fit >= 1.0 { 1.0 } else if fit > 0.0 { fit } else { 0.0 }
}

// Returns about 1 if the recent onsets repeat those of the beats before, and 0 if they don't.
fn Evidence.recent_fit(self, period: Period) -> F64 {
  recent = @history.strengths[..recent_hops]
  recent_variance = covariance(recent, recent)

  var total = 0.0
  for beats in 1..=scored_beats {
    lag = (beats * period + ticks_per_hop / 2) / ticks_per_hop
    earlier = @history.strengths[lag..lag + recent_hops]
    variance = max(recent_variance, covariance(earlier, earlier))
    total += covariance(recent, earlier) / (variance + variance_floor)
  }

  total / F64(scored_beats)
}

// Whether some onsets in the last four beats have come just one beat apart.
pub fn Evidence.is_heard_lately(self, period: Period) -> Bool {
  lag = (period + ticks_per_hop / 2) / ticks_per_hop
  recent = @history.strengths[..4 * lag]
  earlier = @history.strengths[lag..5 * lag]
  covariance(recent, earlier) >= faint_fit * (covariance(recent, recent) + variance_floor)
}

// The means are taken out, since every strength is a little negative for a while after a rhythm
// ends, and that would look like repetition.
fn covariance(a: [F64], b: [F64]) -> F64 {
  require a.size == b.size

  count = F64(a.size)
  math.dot(a, b) / count - (math.sum(a) / count) * (math.sum(b) / count)
}
