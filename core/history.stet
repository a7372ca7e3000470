// Remembers the onsets of the last 20 seconds.

// That's enough for ten beats at the slowest tempo.
pub const history_hops = 2048

// The least variance that onsets are taken to have, so that a faint flutter can't look like a
// perfect rhythm.
pub const variance_floor = 0.0005

pub type History {
  // Each hop's strength, less the running mean. The newest comes first.
  pub readonly strengths: [F64; history_hops] = [0.0; history_hops],
  unsmoothed: [F64; 4] = [0.0; 4],
  mean: F64 = 0.0,
}

pub fn History.new() -> History { History {} }

// Smoothing lets hits that are a little early or late line up, and makes them this much later.
pub const smoothing_delay_hops = 2

const mean_hops = 200.0

pub fn History.push(edit self, strength: F64) {
  [a, b, c, d] = @unsmoothed
  smoothed = (strength + 2.0 * a + 3.0 * b + 2.0 * c + d) / 9.0
  @unsmoothed = [strength, a, b, c]
  @mean = fade(@mean, smoothed, mean_hops)

  for age in reverse 1..history_hops { @strengths[age] = @strengths[age - 1] }
  @strengths[0] = smoothed - @mean
}

// Moves a running mean toward a new value, so that it remembers about the last `hops` of them. One
// that has all but faded is 0, since subnormal numbers are very slow to compute with.
pub fn fade(mean: F64, value: F64, hops: F64) -> F64 {
  moved = mean + (value - mean) / hops
  if moved.abs() < 1e-12 { 0.0 } else { moved }
}
