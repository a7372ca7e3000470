const period = 50 * ticks_per_hop

// Hears this many beats and offbeats, with these powers.
fn Accents.play(edit self, beats: Int, beat: F64, offbeat: F64) {
  for hop in 0..50 * beats {
    power = if hop % 50 == 0 { beat } else if hop % 50 == 25 { offbeat } else { 0.0 }
    @hear(power, period, hop % 50 * ticks_per_hop)
  }
}

test "offbeats are favored once they've been the louder in ten of twelve beats" {
  var accents = Accents.new()
  accents.play(5, 1.0, 2.25)
  rest = each(0..=3)
  accents.play(rest, 1.0, 1.0)
  accents.play(4, 1.0, 2.25)
  expect not accents.favor_offbeats()
  accents.play(1, 1.0, 2.25)
  expect accents.favor_offbeats() == (rest <= 2)
}

test "offbeats that are hardly louder, or silent, aren't favored" {
  var accents = Accents.new()
  (beat, offbeat) = each((1.0, 1.6), (0.0, 0.0))
  accents.play(20, beat, offbeat)
  expect not accents.favor_offbeats()
}

test "beats that have just moved are held where they are" {
  var accents = Accents.new()
  accents.play(10, 1.0, 2.25)
  accents.swap_sides()
  expect accents.hold_beats() and not accents.favor_offbeats()
}

test "beats are held through one bar of loud offbeats, and no more" {
  var accents = Accents.new()
  accents.play(12, 1.0, each(0.0, 1.0))
  accents.play(4, 1.0, 50.0)
  expect accents.hold_beats()
  accents.play(1, 1.0, 50.0)
  expect not accents.hold_beats()
}

test "beats aren't held if their own hits have moved by half a beat" {
  var accents = Accents.new()
  accents.play(12, 1.0, 0.0)
  accents.play(3, 0.0, 1.0)
  expect not accents.hold_beats()
}
