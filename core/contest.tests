const usual = 12_000
const takeover = 300

fn Contest.lead(edit self, leader: Period?, hops: Int) {
  for _ in 0..hops { @observe(leader) }
}

fn settled(takeover_hops: Size = takeover) -> Contest {
  var contest = Contest.new(takeover_hops)
  contest.lead(usual, first_tempo_hops + 1)
  contest
}

test "the first tempo has to lead for a second" {
  var contest = Contest.new(takeover)
  contest.lead(usual, 100)
  expect contest.tempo is none
  contest.observe(usual)
  expect contest.tempo == usual
}

test "a rival takes over as soon as it has led for the set time, and no sooner" {
  rival = each(usual / 2, usual * 2, usual + 481)
  hops = each(0, 1, takeover)
  var contest = settled(hops)
  contest.lead(rival, hops)
  expect contest.tempo == usual
  contest.observe(rival)
  expect contest.tempo == rival
}

test "until beats have begun, a rival waits for a second at most" {
  (takeover_hops, wait) = each((takeover, 100), (40, 40))
  var contest = settled(takeover_hops)
  for _ in 0..wait { contest.observe(6000, has_begun: false) }
  expect contest.tempo == usual
  contest.observe(6000, has_begun: false)
  expect contest.tempo == 6000
}

test "a rival that loses the lead for a moment has to start again" {
  interruptions: List<Period?> = [none, usual, 9000]
  var contest = settled()
  contest.lead(6000, takeover)
  contest.observe(interruptions[each(0..3)])
  contest.lead(6000, takeover)
  expect contest.tempo == usual
  contest.observe(6000)
  expect contest.tempo == 6000
}

test "a rival that wavers a little keeps its time" {
  var contest = settled()
  for hop in 0..=takeover { contest.observe(6000 + hop % 3 * 100) }
  expect contest.tempo == 6000
}

test "half and double speed can't add up their leads" {
  var contest = settled()
  for _ in 0..10 {
    contest.lead(usual / 2, takeover)
    contest.lead(usual * 2, takeover)
  }

  expect contest.tempo == usual
}

test "a small change is followed gradually" {
  var contest = settled()
  contest.observe(usual + 400)
  expect contest.tempo == usual + 6
  contest.lead(usual + 400, 100)
  expect contest.tempo == usual + 400
}

test "the tempo is kept while nothing leads" {
  var contest = settled()
  contest.lead(none, 1000)
  expect contest.tempo == usual
}

test "a tempo that's put in place with no wait leaves no rival a head start" {
  var contest = settled()
  contest.lead(6000, takeover)
  contest.overrule(9000)
  contest.lead(6000, takeover)
  expect contest.tempo == 9000
}
