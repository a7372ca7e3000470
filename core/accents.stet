// Notices whether the beats or the offbeats halfway between them are the louder. The comb can't
// tell, since it goes by how sudden a rise is, and a soft hit is nearly as sudden as a loud one.

import ./phase { Age }
import ./units { Period, ticks_per_hop }

// Something is steady if it's so in this many of the latest beats. That's more than two bars, and
// leaves time for the longest lead before the twenty-fourth.
const steady_beats = 10
const compared_beats = 12

const bar_beats = 4

// Half as loud again is 2.25 times the power, which has to be enough however it's measured.
const louder_power = 1.7

// An onset comes about this long before it has an age in the history, which is smoothed.
const onset_advance = 3 * ticks_per_hop / 2

type Part = beat | before_offbeat | offbeat | after_offbeat

// A hit may be a tenth of a beat early or late, so the beat and the offbeat have two tenths each.
table part_of_beat(tenths_past_beat: Int) -> Part {
  9 or 0 => :beat
  1..=3  => :before_offbeat
  4 or 5 => :offbeat
  else   => :after_offbeat
}

// The power of a beat's hit, and of the offbeat's after it.
type Pair { beat: F64 = 0.0, offbeat: F64 = 0.0 }

pub type Accents {
  // The first is still being heard, and the rest are older and older.
  pairs: [Pair; compared_beats + 1] = [Pair {}; compared_beats + 1],
  awaits_offbeat: Bool = false,
}

pub fn Accents.new() -> Accents { Accents {} }

// Takes the power of a hop's onset, and the age of the latest beat.
pub fn Accents.hear(edit self, power: F64, period: Period, age: Age) {
  tenths_past_beat = 10 * (age + onset_advance) / period % 10
  match part_of_beat(tenths_past_beat) {
    :beat => @pairs[0].beat += power
    :before_offbeat => @awaits_offbeat = true
    :offbeat => @pairs[0].offbeat += power
    :after_offbeat => if @awaits_offbeat { @end_pair() }
  }
}

fn Accents.end_pair(edit self) {
  for age in reverse 1..=compared_beats { @pairs[age] = @pairs[age - 1] }
  @pairs[0] = Pair {}
  @awaits_offbeat = false
}

fn is_louder(power: F64, other: F64) -> Bool { power > louder_power * other }

fn Accents.are_steadily(self, is_so: fn(Pair) -> Bool) -> Bool {
  @pairs[1..].count(is_so) >= steady_beats
}

// Whether the beats should move onto the offbeats.
pub fn Accents.favor_offbeats(self) -> Bool {
  @are_steadily(pair => is_louder(pair.offbeat, pair.beat))
}

// Call this when they have.
pub fn Accents.swap_sides(edit self) {
  for edit pair in @pairs { pair = Pair { beat: pair.offbeat, offbeat: pair.beat } }
  @awaits_offbeat = false
}

// Whether the beats should stay off the offbeats, even if the comb prefers those.
pub fn Accents.hold_beats(self) -> Bool {
  @are_steadily(pair => is_louder(pair.beat, pair.offbeat)) or @have_one_loud_bar()
}

// Whether loud offbeats have broken in on the beats, for no more than a bar. They're compared with
// the loudest beat, since their ringing can hide the next few.
fn Accents.have_one_loud_bar(self) -> Bool {
  var loudest = 0.0
  for pair in @pairs { loudest = max(loudest, pair.beat) }
  newest = @pairs.find_where(pair => is_louder(pair.offbeat, loudest)) else return false
  oldest = @pairs.find_last_where(pair => is_louder(pair.offbeat, loudest)) else return false
  oldest - newest < bar_beats and @pairs[oldest + 1..].any(pair => pair.beat > 0.0)
}
