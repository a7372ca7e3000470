import ./settings { Settings }

const config = Config.new(Settings.new(8000, 1))

// Follows a click on every 50th hop, and returns the last forecast.
fn Rhythm.clicks(
  edit self,
  hops: Int,
  strength: F64 = 2.0,
  pulse: Pulse = Pulse.new(config),
) -> Forecast? {
  var forecast: Forecast? = none
  for hop in 0..hops {
    heard = if hop % 50 == 0 { strength } else { 0.0 }
    forecast =
      @follow(pulse, Onset { strength: heard, hit_strength: heard, power: heard }, lead_hops: 10)
  }

  forecast
}

test "there's no forecast before any onset has repeated" {
  var rhythm = Rhythm.new(config)
  expect rhythm.clicks(50) is none
}

test "a steady click gives a confident forecast of its period and its latest beat" {
  var rhythm = Rhythm.new(config)
  forecast = rhythm.clicks(1021) else panic("no forecast")
  expect (forecast.period - 50 * ticks_per_hop).abs() <= 8
  expect forecast.since_beat / ticks_per_hop == 20
  expect forecast.confidence > 0.8
}

test "confidence is gone three seconds after the clicks stop" {
  var rhythm = Rhythm.new(config)
  _ = rhythm.clicks(1000)
  var pulse = Pulse.new(config)
  pulse.mark_on(50 * ticks_per_hop)
  fading = rhythm.clicks(150, strength: 0.0, pulse: pulse) else panic("no forecast")
  expect 0.3 < fading.confidence < 0.7
  gone = rhythm.clicks(150, strength: 0.0, pulse: pulse) else panic("no forecast")
  expect gone.confidence < 0.05
}
