import ./settings { Settings }

fn Hits.rest(edit self, hops: Int) {
  for _ in 0..hops { @hear(0.0) }
}

// Returns what's known just after a first hit, and one more after each of these gaps.
fn after(gaps: [Int]) -> Hits {
  var hits = Hits.new(Config.new(Settings.new(8000, 1)))
  hits.hear(2.0)
  for gap in gaps {
    hits.rest(gap - 1)
    hits.hear(2.0)
  }

  hits
}

fn even_after(gaps: [Int]) -> EvenHits { after(gaps).even() else panic("they aren't even") }

test "seven evenly spaced hits make it sure, and they're counted to the twentieth" {
  expect after([]).even() is none
  count = each(1..25)
  even = even_after(List.filled(count, 80))
  expect even.period == 80 * ticks_per_hop and even.gaps == min(count, 19)
  expect even.are_sure() == (count >= 6)
}

test "a pulse that drifts is counted as one, and an odd gap starts the count again" {
  expect even_after(List.filled_by(19, at => 90 - at)).gaps == 19
  count = each(1..25)
  expect even_after(List.filled(25, 80) + [40] + List.filled(count, 80)).gaps == min(count, 19)
}

test "hits that were too slow aren't counted toward the twentieth" {
  expect even_after(List.filled(25, 104) + List.filled(4, 99)).gaps == 6
}

test "a musician's timing is even enough, and syncopation and swing aren't" {
  expect even_after([100, 98, 103, 99, 102, 100]).are_sure()
  expect even_after([45, 45, 45, 60, 45, 45]).gaps == 2
  expect even_after([36, 30, 36, 30, 36, 30]).gaps == 1
}

test "something between two hits starts the count again, unless it's a flutter" {
  strength = each(0.1, 0.3)
  var hits = after(List.filled(6, 100))
  hits.rest(49)
  hits.hear(strength)
  hits.rest(49)
  hits.hear(2.0)
  expect hits.even() is some(even) and even.gaps == if strength < 0.2 { 7 } else { 2 }
}

test "a flam is one hit, and a roll has no pulse" {
  expect even_after([5, 75, 5, 75]).period == 80 * ticks_per_hop
  expect after(List.filled(40, each(1..=19))).even() is none
}

test "hits stop being even when the next is overdue" {
  var hits = after(List.filled(6, 100))
  hits.rest(107)
  expect hits.even() is not none
  hits.rest(1)
  expect hits.even() is none
}

test "only hits at an allowed tempo count" {
  gap = each(29, 30, 100, 101)
  expect (after(List.filled(6, gap)).even() is not none) == (30 <= gap <= 100)
}

test "a hit that's noticed a hop late doesn't make the fastest tempo too fast" {
  expect even_after([31, 29, 30, 30, 30, 30]).period == 30 * ticks_per_hop
}

test "a first gap that's a little long doesn't make the slowest tempo too slow" {
  expect even_after([107, 100, 100]).period == 100 * ticks_per_hop
}

test "even hits come first if at most one other came since the start or a pause" {
  expect even_after([90]).come_first and even_after([45, 90, 90]).come_first
  expect not even_after([45, 45, 90, 90]).come_first
  expect even_after([45, 45, 1000, 90, 90]).come_first
}

test "hits carry beats on each of them or on every few, and no others" {
  even = even_after([60, 60])
  expect even.carry(each(58, 60, 62, 120, 180) * ticks_per_hop)
  expect not even.carry(each(20, 30, 40, 57, 63, 90) * ticks_per_hop)
}

test "the middle half of a gap has hits on either side" {
  var hits = after([80, 80])
  hits.rest(10)
  even = hits.even() else panic("they aren't even")
  expect even.miss(each(-50, 11, 49, 110) * ticks_per_hop, :as_measured)
  expect not even.miss(each(-10, 10, 50, 70) * ticks_per_hop, :as_measured)
}

test "slow hits are doubled by twice their tempo, through a rest or a late one" {
  gaps: List<Int> = each([100, 100, 200], [100, 100, 104], [100, 130, 70, 100], [100, 70, 30, 100])
  expect after(gaps).are_doubled_by(50 * ticks_per_hop)
  expect not after(gaps).are_doubled_by(100 * ticks_per_hop)
}

test "two hits that are a beat apart make the rest fast enough, unless one was the very first" {
  period = 50 * ticks_per_hop
  expect not after(each([100, 50, 100], [100, 20, 32, 100])).are_doubled_by(period)
  expect after([50, 100, 100]).are_doubled_by(period)
}

test "syncopation, and hits that are slower than is allowed, aren't doubled by the beats" {
  gaps: List<Int> = each([38, 37, 25, 100, 38, 37], [102, 101, 102], [120, 240, 120])
  expect not after(gaps).are_doubled_by(50 * ticks_per_hop)
}
