import ./history { smoothing_delay_hops }

const period = 50 * ticks_per_hop

// The latest beat is 10 hops old, and the latest offbeat 35.
fn beats_and_offbeats(beat: F64, offbeat: F64) -> History {
  var history = History.new()
  for hop in 0..=1010 + smoothing_delay_hops {
    history.push(if hop % 50 == 0 { beat } else if hop % 50 == 25 { offbeat } else { 0.0 })
  }

  history
}

fn hops_ago(history: History, previous: Age?) -> Int {
  (find_beat(history, period, previous) + ticks_per_hop / 2) / ticks_per_hop
}

test "the stronger onsets are the beats" {
  expect hops_ago(beats_and_offbeats(2.0, 1.8), none) == 10
  expect hops_ago(beats_and_offbeats(1.8, 2.0), none) == 35
}

test "the beats only move to offbeats that are much stronger" {
  expect hops_ago(beats_and_offbeats(1.8, 2.0), 9 * ticks_per_hop) == 10
  expect hops_ago(beats_and_offbeats(1.0, 2.0), 9 * ticks_per_hop) == 35
}

test "beats that are held don't move to the offbeats" {
  age = find_beat(beats_and_offbeats(1.0, 2.0), period, 9 * ticks_per_hop, is_held: true)
  expect (age + ticks_per_hop / 2) / ticks_per_hop == 10
}

test "a beat that's shared by two hops is placed between them" {
  var history = History.new()
  for hop in 0..=1010 + smoothing_delay_hops {
    history.push(if hop % 50 < 2 { 1.0 } else { 0.0 })
  }

  expect (find_beat(history, period, none) - 19 * ticks_per_hop / 2).abs() < ticks_per_hop / 10
}

test "recent beats count for more than older ones" {
  var history = History.new()
  for hop in 0..=1010 + smoothing_delay_hops {
    history.push(if hop % 50 == (if hop < 900 { 25 } else { 0 }) { 1.0 } else { 0.0 })
  }

  // The comb's eight teeth reach three of the new beats, and five of the old.
  expect hops_ago(history, none) == 10
}

test is_same_phase {
  100, 1100, 8000 => true
  100, 1101, 8000 => false
  7900, 100, 8000 => true
  100, 8100, 8000 => true
}
