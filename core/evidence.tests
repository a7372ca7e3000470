import ./settings { Settings }

test "a faint flutter gives no confidence, however regular it is" {
  var evidence = Evidence.new(Config.new(Settings.new(8000, 1)))
  strength = each(0.02, 0.06)
  for hop in 0..1000 {
    heard = if hop % 50 == 0 { strength } else { 0.0 }
    evidence.hear(Onset { strength: heard, hit_strength: heard, power: heard })
  }

  expect 0.0 < evidence.recent_fit(50 * ticks_per_hop) < 0.12
}
