import ./settings { Config, Settings }

test "a few even hits only hold back a faster tempo that the beats haven't had" {
  config = Config.new(Settings.new(8000, 1))
  evidence = Evidence.new(config)
  even = EvenHits { period: 60 * ticks_per_hop, gaps: 2, come_first: true, hops_since_last: 0 }
  var judge = Judge { evidence, even, pulse: Pulse.new(config) }
  expect judge.allows(each(60, 90, 120) * ticks_per_hop)
  faster = each(30, 40) * ticks_per_hop
  expect judge.verdict(faster) == :doubted
  judge.pulse.mark_on(faster)
  expect judge.allows(faster)
}

// At the second rate, a hop is a little under 10 ms.
test "hits stop being a half-time passage when the pulse has been lost for just 10 s" {
  (sample_rate, hops) = each((8000, 1000), (22_050, 1003))
  config = Config.new(Settings.new(sample_rate, 1))
  evidence = Evidence.new(config)
  period = 50 * ticks_per_hop
  (gaps, come_first) = each((1, true), (2, false), (6, false))
  even = EvenHits { period: 2 * period, gaps, come_first, hops_since_last: 0 }
  var judge = Judge { evidence, even, pulse: Pulse.new(config) }
  judge.pulse.mark_on(period)
  for _ in 0..hops - 1 { judge.pulse.mark_lost() }
  expect judge.allows(period)
  judge.pulse.mark_lost()
  expect judge.verdict(period) == if gaps < 6 { :doubted } else { :ruled_out }
}
