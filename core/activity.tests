const period = 50 * ticks_per_hop

// Hears eight beats of this strength, and then this many hops that flutter now and then.
fn after(strength: F64, hops: Int, flutter: F64 = 0.0) -> Activity {
  var activity = Activity.new()
  for hop in 0..=350 {
    activity.hear(if hop % 50 == 0 { strength } else { 0.0 })
  }

  for hop in 0..hops {
    activity.hear(if hop % 20 == 0 { flutter } else { 0.0 })
  }

  activity
}

test "a pulse of any strength is being played until just short of two beats after its last hit" {
  strength = each(0.05, 3.0)
  expect after(strength, 96).is_playing(period) and not after(strength, 97).is_playing(period)
}

test "a flutter after strong hits isn't playing, though it's stronger than a faint pulse" {
  expect not after(3.0, each(100, 400), flutter: 0.25).is_playing(period)
}

expect not Activity.new().is_playing(period)
