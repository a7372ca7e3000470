import random
import ./settings { Settings }

const config = Config.new(Settings.new(8000, 1))

// Returns the guesses after ten seconds of onsets.
fn after(strength_at: fn(Int) -> F64, allowed: Config = config) -> Guesses {
  var history = History.new(), guesses = Guesses.new(allowed)
  for hop in 0..1000 {
    history.push(strength_at(hop))
    guesses.learn(history)
  }

  guesses
}

fn click(hop: Int, bpm: Int) -> F64 {
  if hop * bpm % 6000 < bpm { 2.0 } else { 0.0 }
}

fn Guesses.leading_bpm(self, reigning: Period? = none) -> F64 {
  config.bpm_at(@leader(reigning, _ => true) else panic("no guess leads"))
}

test "the tempo of a steady click leads" {
  bpm = each(60, 73, 90, 120, 128, 157)
  expect after(hop => click(hop, bpm)).leading_bpm().is_near(F64(bpm), 0.5)
}

test "a click that's faster than is allowed is followed at half speed" {
  guesses = after(hop => click(hop, 140), Config { ..config, fastest_bpm: 100 })
  expect guesses.leading_bpm().is_near(70.0, 0.5)
}

test "when half and double speed both fit, the one that's in use keeps the lead" {
  guesses = after(hop => click(hop, 170))
  bpm = each(85, 170)
  expect guesses.leading_bpm(config.period_at(bpm)).is_near(F64(bpm), 0.5)
}

test "a tempo that doesn't fit loses the lead, though it's in use" {
  expect after(hop => click(hop, 100)).leading_bpm(config.period_at(130)).is_near(100.0, 0.5)
}

test "double speed takes the lead from a tempo that's in use, if people would much rather tap it" {
  expect after(hop => click(hop, 120)).leading_bpm(config.period_at(60)).is_near(120.0, 0.5)
}

test "a tempo that's between two guesses is found between them" {
  guesses = Guesses {
    ..after(hop => click(hop, 120)),
    shortest: 40 * ticks_per_hop + guess_step / 2,
  }

  leader = guesses.leader(none, _ => true) else panic("none leads")
  expect (leader - 50 * ticks_per_hop).abs() < guess_step / 4
}

test "the best guess that may lead does" {
  guesses = after(hop => click(hop, 120))
  leader = guesses.leader(none, period => period > config.period_at(100)) else panic("none leads")
  expect config.bpm_at(leader).is_near(60.0, 0.5)
}

test "double speed scores well on slow clicks, though its beat was never heard" {
  guesses = after(hop => click(hop, 60))
  expect guesses.score(config.period_at(120)) > convincing_score
  expect guesses.has_heard(config.period_at(60)) and not guesses.has_heard(config.period_at(120))
}

test "double speed was heard if every sixth gap has a click in it, and not every tenth" {
  gaps = each(6, 10)
  guesses = after(hop => if hop % 60 == 0 or hop % (60 * gaps) == 30 { 2.0 } else { 0.0 })
  expect guesses.has_heard(30 * ticks_per_hop) == (gaps == 6)
}

test "clicks are accented if every other one is under half as strong" {
  offbeat = each(0.4, 0.8, 1.2, 2.0)
  guesses = after(hop => if hop % 60 == 0 { 2.0 } else if hop % 60 == 30 { offbeat } else { 0.0 })
  expect guesses.is_accented(config.period_at(200), config.period_at(100)) == (offbeat < 1.0)
}

test "a faint flutter doesn't lead, however regular it is" {
  strength = each(0.01, 0.03)
  expect after(hop => click(hop, 120) * strength).leader(none, _ => true) is none
}

test "nothing leads without onsets, or with random ones" {
  expect after(_ => 0.0).leader(none, _ => true) is none

  var rng = random.new(each(0..5))
  strengths = List.filled_by(1000, _ => if rng.chance(0.05) { 2.0 } else { 0.0 })
  expect after(hop => strengths[hop]).leader(none, _ => true) is none
}
