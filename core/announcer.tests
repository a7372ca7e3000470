import ./settings { Settings }

// A hop is 80 frames, the lead is 800, and beats have to be 2,400 apart.
const config = Config.new(Settings.new(8000, 1))

fn forecast(period_hops: Int, since_hops: Int, confidence: Confidence = 0.9) -> Forecast {
  Forecast {
    period: period_hops * ticks_per_hop,
    since_beat: u16(since_hops * ticks_per_hop),
    confidence,
  }
}

fn with_pulse() -> Announcer {
  var announcer = Announcer.new(config)
  expect announcer.announce(config, 0, forecast(50, 0)) is some(:found(_))
  announcer
}

// Returns the beats that are announced in 3 seconds of a pulse that begins at frame 0.
fn steady_beats(period_hops: Int, settings: Config = config) -> List<Int> {
  var announcer = Announcer.new(settings), beats = List<Int>()
  for hop in 0..300 {
    event = announcer.announce(settings, hop * 80, forecast(period_hops, hop % period_hops))
    if event is some(:beat(beat)) { beats.push(beat.position) }
  }

  beats
}

test "each beat is announced once" {
  expect steady_beats(50) == [4000, 8000, 12_000, 16_000, 20_000, 24_000]
}

test "no beat is dropped at exactly the fastest tempo" {
  expect steady_beats(30) == List.filled_by(10, at => 2400 * (at + 1))
}

test "beats that come too fast are put off a little, and then one is dropped" {
  expect steady_beats(29)[..5] == [2320, 4720, 7120, 11_600, 14_000]
}

test "the lead can be longer than a beat" {
  expect steady_beats(100, Config { ..config, lead_ms: 1500 }) == [16_000, 24_000, 32_000]
}

test "a beat that jumps closer than the lead is put off a little, or else dropped" {
  var announcer = with_pulse()
  expect announcer.announce(config, 0, forecast(50, 43)) is none
  expect announcer.announce(config, 0, forecast(50, 42)) is some(:beat(Beat { position: 800, .. }))
}

test "it takes more confidence to find the pulse than to keep it" {
  var announcer = Announcer.new(config)
  expect announcer.announce(config, 0, forecast(50, 0, 0.2)) is none
  expect announcer.announce(config, 80, forecast(50, 1, 0.3))
    == :found(Found { position: 80, bpm: 120.0 })
  expect announcer.announce(config, 160, forecast(50, 2, 0.2)) is none
  expect announcer.announce(config, 240, forecast(50, 3, 0.1))
    == :lost(Lost { position: 240, reason: :no_rhythm })
  expect announcer.announce(config, 320, forecast(50, 4, 0.1)) is none
}

test "a forecast that's held back keeps the pulse, and gives no beat" {
  var announcer = with_pulse()
  expect announcer.announce(config, 0, Forecast { ..forecast(50, 40), is_held_back: true }) is none
  expect announcer.announce(config, 0, forecast(50, 40)) is some(:beat(_))
}
