import ./settings { Settings }

// A hop is 80 frames. The latest hit was noticed at frame 8,000, and the next is due at 12,800.
const config = Config.new(Settings.new(8000, 1))

fn strays(position: Int, period_hops: Int = 60, gaps: Int = 6) -> Bool {
  var standing = Standing.new()
  standing.add(Placed { position, period: period_hops * ticks_per_hop })
  hits = EvenHits { period: 60 * ticks_per_hop, gaps, come_first: false, hops_since_last: 0 }
  standing.has_stray(config, 8000, hits)
}

test "a beat strays if it could be in the middle half of the gap that has begun" {
  expect strays(each(9041, 10_400, 11_639))
  expect not strays(each(5600, 8000, 9040, 11_640, 12_800, 15_200))
}

test "a beat of a half-time passage doesn't stray until the twentieth hit" {
  expect not strays(10_400, period_hops: 30, gaps: 18)
  expect strays(10_400, period_hops: 30, gaps: 19)
}
