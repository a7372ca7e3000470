test "an onset is strongest at its age, less the delay of smoothing" {
  var history = History.new()
  history.push(1.0)
  for _ in 0..30 { history.push(0.0) }
  expect history.strengths.find_max_by(strength => strength) == 30 - smoothing_delay_hops
}

test "an onset is spread evenly to both sides" {
  var history = History.new()
  history.push(9.0)
  for _ in 0..4 { history.push(0.0) }
  for age, share in [1.0, 2.0, 3.0, 2.0, 1.0] { expect history.strengths[age].is_near(share, 0.05) }
}

test "a constant strength fades away" {
  var history = History.new()
  for _ in 0..1000 { history.push(1.0) }
  expect history.strengths[0].abs() < 0.01
}

expect fade(1.0, 3.0, 4.0) == 1.5
expect fade(1e-12, 0.0, 4.0) == 0.0
