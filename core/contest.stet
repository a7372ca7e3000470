// Decides which tempo is in use. It follows small changes gradually, and makes a rival wait.

import ./units { Period, hops_per_second, is_same_tempo }

// The first tempo has nothing to displace, so it only has to show that it isn't a fluke.
const first_tempo_hops = hops_per_second

// A period changes by at most one part in this many in a hop, which is 5% a second.
const glide_parts = 2000

// A guess that leads now, and took the lead this many hops ago.
type Rival { period: Period, hops_led: Size }

pub type Contest {
  pub readonly takeover_hops: Size,
  pub readonly tempo: Period? = none,
  rival: Rival? = none,
  // The guess that led in each hop so far.
  pub readonly leaders: ProofOnly<List<Period?>> = proof_only([]),
}
  claim if @rival is some(rival) { rival.hops_led < max(@takeover_hops, first_tempo_hops) }
  claim if @rival is some(rival) { has_led(@leaders, rival.period, rival.hops_led) }

// Whether this tempo leads now, and has led without a break since `hops` hops ago.
pub spec fn has_led(leaders: [Period?], period: Int, hops: Int) -> Bool {
  0 <= hops < leaders.size and every at in leaders.size - 1 - hops..leaders.size {
    leaders[at] is some(leader) and 25 * (leader - period).abs() <= period
  }
}

// Whether the tempo has moved by no more than 0.05%, or to a rival that has led for `hops` hops.
pub spec fn is_fair_change(before: Contest, after: Contest, hops: Int) -> Bool {
  from = before.tempo else return true
  to = after.tempo else return false
  2000 * (to - from).abs() <= from or has_led(after.leaders, to, hops)
}

// Whether the tempo, and any rival that could take over from it, are between these periods.
pub spec fn Contest.is_within(self, shortest: Int, longest: Int) -> Bool {
  (@tempo is none or (@tempo is some(tempo) and shortest <= tempo <= longest))
    and (@rival is none or (@rival is some(rival) and shortest <= rival.period <= longest))
}

pub fn Contest.new(takeover_hops: Size) -> Contest { Contest { takeover_hops } }

// Takes the guess that leads in this hop, if any does. Until beats have begun, a rival would be the
// player's first tempo, so it waits no longer than one.
pub fn Contest.observe(edit self, leader: Period?, has_begun: Bool = true) {
  claim @leaders == old @leaders + [leader] and @takeover_hops == old @takeover_hops
  claim if has_begun { is_fair_change(old self, self, @takeover_hops) }

  @leaders = proof_only(@leaders + [leader])
  previous = @rival.take()
  period = leader else return
  if @tempo is some(tempo) and is_same_tempo(tempo, period) {
    @tempo = glide(tempo, period)
    return
  }

  takeover = if has_begun { @takeover_hops } else { min(@takeover_hops, first_tempo_hops) }
  wait = if @tempo is none { first_tempo_hops } else { takeover }
  rival = match previous {
    some(same) if is_same_tempo(same.period, period) => Rival {
      ..same,
      hops_led: same.hops_led + 1,
    }
    else => Rival { period, hops_led: 0 }
  }

  if rival.hops_led >= wait { @tempo = rival.period } else { @rival = rival }
}

pub fn Contest.has_rival(self) -> Bool { @rival is not none }

// Replaces the tempo with no wait, which is only fair if no beats have had it.
pub fn Contest.overrule(edit self, tempo: Period?) {
  @tempo = tempo
  @rival = none
}

fn glide(from: Period, toward: Period) -> Period {
  step = from / glide_parts
  toward.clamp(from - step, from + step)
}
