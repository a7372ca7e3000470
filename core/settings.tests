const cd = Settings.new(44_100, 2)

test "the defaults come to these sizes for a CD" {
  config = Config.new(cd)
  expect config.hop_frames() == 441
  expect config.frames_in(config.lead_ms) == 4410
  expect config.min_beat_gap() == 13_230
  expect config.hops_in(config.takeover_ms) == 300
  expect config.silence_samples() == 132_300
  expect config.period_at(120) == 50 * ticks_per_hop
  expect config.bpm_at(50 * ticks_per_hop) == 120.0
}

test "times that aren't whole frames or hops are rounded up" {
  config = Config.new(Settings { sample_rate: 22_050, channels: 1, fastest_bpm: 199 })
  expect config.frames_in(1) == 23
  expect config.min_beat_gap() == 6649
  expect config.hops_in(config.takeover_ms) == 301
}

test "the ends of each range are accepted" {
  expect Config.new(Settings.new(each(8000, 768_000), each(1, 32))) succeeds
  expect Config.new(Settings { ..cd, slowest_bpm: each(30, 300), fastest_bpm: 300 }) succeeds
  expect Config.new(Settings { ..cd, lead_ms: 0, takeover_ms: 0, silence_ms: 1 }) succeeds
}

test "a setting that's out of range is named" {
  for sample_rate in [0, 7999, 768_001] {
    expect Config.new(Settings { ..cd, sample_rate }) fails :sample_rate
  }

  for channels in [0, 33] {
    expect Config.new(Settings { ..cd, channels }) fails :channels
  }

  expect Config.new(Settings { ..cd, slowest_bpm: 29 }) fails :tempo_range
  expect Config.new(Settings { ..cd, fastest_bpm: 301 }) fails :tempo_range
  expect Config.new(Settings { ..cd, slowest_bpm: 121, fastest_bpm: 120 }) fails :tempo_range
  expect Config.new(Settings { ..cd, lead_ms: -1 }) fails :lead
  expect Config.new(Settings { ..cd, takeover_ms: -1 }) fails :takeover
  expect Config.new(Settings { ..cd, silence_ms: 0 }) fails :silence
  expect Config.new(Settings { ..cd, silence_ms: 1 << 31 }) fails :silence
}
