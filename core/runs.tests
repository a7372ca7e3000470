const hint = 50 * ticks_per_hop

// Returns the history five hops after a first onset, and one more after each of these gaps.
fn after(gaps: [Int]) -> History {
  var history = History.new()
  for gap in gaps + [5] {
    history.push(2.0)
    for _ in 1..gap { history.push(0.0) }
  }

  history
}

fn run_after(gaps: [Int]) -> Run? { run_back_from(after(gaps), hint, 2 * ticks_per_hop, 3) }

test "a run has the period that's heard, if that's near the hint" {
  gap = each(44..57)
  wanted: Int? = if 48 <= gap <= 52 { gap * ticks_per_hop } else { none }
  expect run_after([gap, gap, gap])?.period == wanted
}

test "a run needs an onset on each of its beats" {
  expect run_after([50, 50]) is none and run_after([50, 100]) is none
  expect run_after([60, 50, 50]) is none
  expect run_after([50, 20, 30, 50]) is not none
}

test "a first onset that's out of place moves the period by a third of a hop at most" {
  run = run_after([each(47..=53), 50, 50]) else panic("no run")
  expect (run.period - hint).abs() <= ticks_per_hop / 3 + 1
}

// Returns for how many hops a run lasts, if this many more onsets keep to it.
fn hops_lasted(onsets: Int) -> Int {
  var history = after([50, 50, 50]), run = run_after([50, 50, 50]), hops = 0
  while run is some(current) {
    hops += 1
    history.push(if (hops + 4) % 50 == 0 and hops / 50 < onsets { 2.0 } else { 0.0 })
    run = current.advance(history)
  }

  hops
}

test "a run ends when an onset is missing, or the scores have caught up" {
  (onsets, hops) = each((0, 53), (2, 153), (100, 449))

  // The running mean shifts each peak by a tick or so, which can move the end by a hop.
  expect (hops_lasted(onsets) - hops).abs() <= 1
}
