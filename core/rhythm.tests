import ./settings { Settings }

const config = Config.new(Settings.new(8000, 1))

fn pulse_at(period: Period, settings: Config = config) -> Pulse {
  var pulse = Pulse.new(settings)
  pulse.mark_on(period)
  pulse
}

// Follows a click on every 50th hop, and returns the last forecast.
fn Rhythm.clicks(
  edit self,
  hops: Int,
  strength: F64 = 2.0,
  pulse: Pulse = Pulse.new(config),
) -> Forecast? {
  var forecast: Forecast? = none
  for hop in 0..hops {
    heard = if hop % 50 == 0 { strength } else { 0.0 }
    forecast =
      @follow(pulse, Onset { strength: heard, hit_strength: heard, power: heard }, lead_hops: 10)
  }

  forecast
}

test "there's no forecast before any onset has repeated" {
  var rhythm = Rhythm.new(config)
  expect rhythm.clicks(50) is none
}

test "a steady click gives a confident forecast of its period and its latest beat" {
  var rhythm = Rhythm.new(config)
  forecast = rhythm.clicks(1021) else panic("no forecast")
  expect (forecast.period - 50 * ticks_per_hop).abs() <= 8
  expect forecast.since_beat / ticks_per_hop == 20
  expect forecast.confidence > 0.8
}

test "confidence is gone three seconds after the clicks stop" {
  var rhythm = Rhythm.new(config)
  _ = rhythm.clicks(1000)
  pulse = pulse_at(50 * ticks_per_hop)
  fading = rhythm.clicks(150, strength: 0.0, pulse: pulse) else panic("no forecast")
  expect 0.3 < fading.confidence < 0.7
  gone = rhythm.clicks(150, strength: 0.0, pulse: pulse) else panic("no forecast")
  expect gone.confidence < 0.05
}

test "a few even hits only hold back a faster tempo that the beats haven't had" {
  var rhythm = Rhythm.new(config)
  hits = EvenHits { period: 60 * ticks_per_hop, gaps: 2, come_first: true, hops_since_last: 0 }
  expect rhythm.suits(Pulse.new(config), each(60, 90, 120) * ticks_per_hop, hits)
  faster = each(30, 40) * ticks_per_hop
  expect not rhythm.suits(Pulse.new(config), faster, hits)
  expect rhythm.suits(pulse_at(faster), faster, hits)
}

// At the second rate, a hop is a little under 10 ms.
test "hits stop being a half-time passage when the pulse has been lost for just 10 s" {
  (sample_rate, hops) = each((8000, 1000), (22_050, 1003))
  settings = Config.new(Settings.new(sample_rate, 1))
  rhythm = Rhythm.new(settings)
  period = 50 * ticks_per_hop
  var pulse = pulse_at(period, settings)
  (gaps, come_first) = each((1, true), (2, false), (6, false))
  hits = EvenHits { period: 2 * period, gaps, come_first, hops_since_last: 0 }
  for _ in 0..hops - 1 { pulse.mark_lost() }
  expect rhythm.suits(pulse, period, hits)
  pulse.mark_lost()
  expect not rhythm.suits(pulse, period, hits)
}
