// Notices when the latest hits are evenly spaced with nothing between them, and when a tempo would
// double their speed.

import ./settings { Config }
import ./units { Period, is_same_tempo, max_period, ticks_per_hop }

// It takes this many even gaps in a row to be sure, since syncopation often has four or five.
const sure_gaps = 6

// A half-time passage ends at its twentieth hit, which leaves room for eight bars.
pub const passage_gaps = 19

// A weaker onset is a flutter in the background.
const least_strength = 0.2

// What comes within this many hops is part of the same hit. It's under half of the shortest beat,
// or every other stroke of a roll could pass for a pulse.
const hit_hops = 8

// The time between two hits is measured wrongly by less than this. Each is rounded to a hop, and a
// soft one may be noticed a hop late.
const blur_hops = 2

// A musician's timing may add this many hops to a stretch of time, or take them away.
const timing_hops = 3

// A pause is far too long to be the gap of any tempo.
const pause_hops = 2 * max_period / ticks_per_hop

// A number of hops, counting no further than a pause.
type Gap = Int where 0 <= it <= pause_hops

type GapCount = Int where 0 <= it <= passage_gaps

pub type Hits {
  pub readonly shortest: Period,
  pub readonly longest: Period,
  // The gap before each of the latest hits. The newest comes first.
  gaps: [Gap; sure_gaps + 2] = [pause_hops; sure_gaps + 2],
  since_hit: Gap = pause_hops,
  // How many even gaps there had been when the newest hit came.
  earlier_gaps: GapCount = 0,
}
  claim @shortest <= @longest

// The latest hits, as far back as they're evenly spaced.
pub data EvenHits {
  period: Period,
  // How many gaps they have between them, counting no further than the end of a passage. Only seven
  // hits in a row have to agree, so a pulse that drifts is still one pulse.
  gaps: GapCount,
  // Whether the start or a pause came just before them. One hit may have come in between, since
  // that can be an upbeat, or only the sound that a seek landed in.
  come_first: Bool,
  hops_since_last: Gap,
}

// How many ticks to widen a gap by at each end. At worst, the last hit came a little before it was
// noticed, and the next will come a little late, since a gap is measured roughly.
pub table Timing | last_earlier: Int         | next_later: Int {
  as_measured    | 0                         | 0
  at_worst       | blur_hops * ticks_per_hop | ticks_per_hop / 2
}

pub fn Hits.new(config: Config) -> Hits {
  Hits {
    shortest: config.period_at(config.fastest_bpm),
    longest: config.period_at(config.slowest_bpm),
  }
}

// Takes the strength of a hop's onset.
pub fn Hits.hear(edit self, strength: F64) {
  if @since_hit < pause_hops { @since_hit += 1 }
  if @since_hit > hit_hops and strength >= least_strength {
    @earlier_gaps = @even()?.gaps else 0
    for age in reverse 1..@gaps.size { @gaps[age] = @gaps[age - 1] }
    @gaps[0] = @since_hit
    @since_hit = 0
  }
}

// Whether the last seven hits' gaps agree with the latest to within 4% and 30 ms, and the next hit
// isn't overdue by more than that.
spec fn Hits.are_seven_even(self) -> Bool {
  last = @gaps[0]
  25 * (@since_hit - 3) <= 26 * last
    and every age in 0..6 { 25 * ((@gaps[age] - last).abs() - 3) <= last }
}

// Returns the ticks that the last five gaps add up to.
spec fn Hits.five_gaps(self) -> Int { ticks_per_hop * @gaps[..5].sum() }

// Returns none if the next hit is overdue, or the latest ones aren't at an allowed tempo.
pub fn Hits.even(self) -> EvenHits? {
  // They may be under 4 ms a beat too fast, or up to 6 ms too slow.
  spec is_allowed =
    5 * @shortest - 2 * ticks_per_hop < @five_gaps() <= 5 * @longest + 3 * ticks_per_hop

  claim (result is some(even) and even.gaps >= 6) == (@are_seven_even() and is_allowed)
  claim if result is some(even) { even.hops_since_last == @since_hit }
  claim if result is some(even) and even.gaps >= 6 {
    (5 * even.period - @five_gaps()).abs() <= 3 * ticks_per_hop
  }

  last_gap = @gaps[0]
  leeway = timing_hops + last_gap / 25
  if @since_hit > last_gap + leeway { return none }

  uneven = @gaps[..sure_gaps].find_where(gap => (gap - last_gap).abs() > leeway)
  agreeing = uneven else sure_gaps
  gaps = uneven else (@earlier_gaps + 1).clamp(sure_gaps, passage_gaps)

  // The oldest gap isn't measured if there are others, since it may only happen to be like them.
  period = try @allowed_period(@gaps[..max(agreeing - 1, 1)])
  come_first = @gaps[agreeing..agreeing + 2].any(gap => gap == pause_hops)
  EvenHits { period, gaps, come_first, hops_since_last: @since_hit }
}

// Returns the mean of these gaps, if its tempo is allowed. Less is excused at the fast
// end, because beats can never come closer than the fastest tempo.
fn Hits.allowed_period(self, gaps: [Gap]) -> Period? {
  require 1 <= gaps.size <= sure_gaps

  var hops = 0
  for gap in gaps { hops += gap }
  is_too_fast = (hops + blur_hops) * ticks_per_hop <= gaps.size * @shortest
  is_too_slow = (hops - timing_hops) * ticks_per_hop > gaps.size * @longest
  if is_too_fast or is_too_slow { return none }
  max(@shortest, min(hops * ticks_per_hop / gaps.size, @longest))
}

// Returns how many of the latest gaps have come since the start or a pause.
fn Hits.gap_count(self) -> Size {
  claim result <= @gaps.size

  @gaps.find_where(gap => gap == pause_hops) else @gaps.size
}

// Whether there have been enough hits to be sure of, even or not.
pub fn Hits.are_enough(self) -> Bool { @gap_count() >= sure_gaps }

// Whether beats with this period would double the speed of hits that could have a tempo of their
// own. That's so if half of the latest gaps are about two beats or more, unless those are slower
// than is allowed, or two hits have come one beat apart.
pub fn Hits.are_doubled_by(self, period: Period) -> Bool {
  gaps = @gaps[..@gap_count()]
  long = gaps.count(gap => 4 * gap * ticks_per_hop >= 7 * period)
  out_of_range = gaps.count(gap => (gap - 1) * ticks_per_hop >= @longest)

  // Rests and loose timing can put most of an allowed pulse's gaps out of range.
  has_own_tempo = out_of_range < long and 4 * out_of_range <= 3 * long
  2 * long >= gaps.size and has_own_tempo and not @have_two_apart(period)
}

// Whether two of the latest hits are this far apart. The first after a pause doesn't count, since
// it can be only the sound that a seek landed in.
fn Hits.have_two_apart(self, period: Period) -> Bool {
  count = @gap_count()
  usable = if count < @gaps.size { count - 1 } else { count }
  for newer in 0..usable {
    var hops = 0
    for older in newer..usable {
      hops += @gaps[older]
      if (hops * ticks_per_hop - period).abs() <= timing_hops * ticks_per_hop { return true }
    }
  }

  false
}

pub fn EvenHits.are_sure(self) -> Bool { @gaps >= sure_gaps }

// Whether beats with this period would land on every other hit.
pub fn EvenHits.are_double(self, period: Period) -> Bool { is_same_tempo(2 * @period, period) }

// Whether these hits could be a half-time passage of beats with this period.
pub fn EvenHits.are_passage_of(self, period: Period) -> Bool {
  is_same_tempo(@period, 2 * period) and @gaps < passage_gaps
}

// Whether beats with this period would all land on these hits.
pub fn EvenHits.carry(self, period: Period) -> Bool {
  claim result == @divide(period)

  hits_per_beat = (period + @period / 2) / @period
  is_same_tempo(hits_per_beat * @period, period)
}

// Whether the time that's this many ticks from now is more than a quarter of a gap from any hit.
pub fn EvenHits.miss(self, ticks_ahead: Int, timing: Timing) -> Bool {
  require -(1 << 62) < ticks_ahead < 1 << 62

  claim if timing == :as_measured { result == (4 * @ticks_from_hit(ticks_ahead) > @period) }

  after_hit = (@hops_since_last * ticks_per_hop + ticks_ahead).floor_mod(@period)
  before_next = @period - after_hit
  min(after_hit + timing.last_earlier, before_next + timing.next_later) > @period / 4
}

// Returns how far the time that's this many ticks from now is from the nearest hit, if they go on.
pub spec fn EvenHits.ticks_from_hit(self, ticks_ahead: Int) -> Int {
  after_hit = (@hops_since_last * ticks_per_hop + ticks_ahead).floor_mod(@period)
  min(after_hit, @period - after_hit)
}

// Whether these hits are at half the speed of this period, to within 4%.
pub spec fn EvenHits.are_half_of(self, period: Int) -> Bool {
  25 * (2 * period - @period).abs() <= @period
}

// Whether this period is a whole number of gaps, to within 4%.
pub spec fn EvenHits.divide(self, period: Int) -> Bool {
  whole_gaps = (period + @period / 2) / @period * @period
  25 * (period - whole_gaps).abs() <= whole_gaps
}
