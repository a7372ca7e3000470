// Chooses the tempo. It picks the contest's leader in each hop, and gives a hint its say.

import ./contest { Contest, is_fair_change }
import ./judge { Judge }
import ./pulse { finding_confidence, losing_confidence }
import ./settings { Config }
import ./units { Period, is_same_tempo }

// After a long break, it takes this many gaps at half speed to put the old tempo out of the
// contest, since a song may come back with a sparse bar. It's one short of being sure, because the
// sound of the break often hides the first hit.
const ousting_gaps = 5

// A hint's say in the contest. If its tempo loses the lead while it waits to take over, the hint
// forfeits that until no rival is waiting. Otherwise two could take turns, and neither take over.
type Say = free | waiting | forfeited

table next_say(say: Say, has_rival: Bool, is_hinted: Bool) -> Say {
  _     | false | _     => :free
  _     | true  | true  => :waiting
  :free | true  | false => :free
  _     | true  | false => :forfeited
}

// What the hinted tempo took the place of in one hop.
pub data HintEffect { replaced_leader: Bool = false, replaced_tempo: Bool = false }

pub type Chooser { pub readonly contest: Contest, say: Say = :free }

pub fn Chooser.new(config: Config) -> Chooser {
  Chooser { contest: Contest.new(config.hops_in(config.takeover_ms)) }
}

// Runs the contest for a hop. A quick start's tempo comes before any guess.
pub fn Chooser.choose(edit self, judge: Judge, quick_tempo: Period?) -> HintEffect {
  spec shortest = judge.evidence.guesses.shortest
  spec longest = judge.evidence.guesses.longest

  proved require @contest.is_within(shortest, longest)
  proved require if quick_tempo is some(period) { shortest <= period <= longest }

  claim @contest.is_within(shortest, longest)
  claim @contest.takeover_hops == old @contest.takeover_hops
  claim @contest.leaders.size == old @contest.leaders.size + 1
  claim if judge.pulse.has_begun() {
    is_fair_change(old @contest, @contest, @contest.takeover_hops)
  }

  if judge.pulse.has_begun() {
    return @observe_with_hint(judge, quick_tempo else @leader(judge))
  }

  @choose_first(judge)
  replaced_tempo = @settle_by_hint(judge)
  if quick_tempo is not none { @contest.overrule(quick_tempo) }
  HintEffect { replaced_tempo }
}

// Until beats begin, every guess takes part, and the hits only judge the winner. A tempo that they
// hold back has then lost no time if the next hit clears it.
fn Chooser.choose_first(edit self, judge: Judge) {
  guesses = judge.evidence.guesses
  @contest.observe(guesses.leader(@contest.tempo, _ => true), has_begun: false)
  if @contest.tempo is some(tempo) and judge.verdict(tempo) == :ruled_out {
    @contest.overrule(guesses.leader(none, guess => judge.allows(guess)))
  }
}

// Puts the hinted tempo in place of the first one, and returns whether it did. That's only done
// when it can be found, or is sure to be soon, so a hint that the sound doesn't bear out costs the
// contest no time.
fn Chooser.settle_by_hint(edit self, judge: Judge) -> Bool {
  tempo = @contest.tempo else return false
  period = hinted_in_place_of(tempo, judge) else return false

  // Half speed takes longer to score, but is borne out by whatever bears the full speed out.
  evidence = judge.evidence
  is_halving = judge.is_hinted(2 * tempo) and evidence.confidence(tempo) >= finding_confidence
  is_borne_out = is_halving or evidence.confidence(period) >= finding_confidence
  if is_borne_out { @contest.overrule(period) }
  is_borne_out
}

// Returns the best of the guesses that may compete once beats have begun.
fn Chooser.leader(self, judge: Judge) -> Period? {
  are_few = judge.even is some(hits) and hits.gaps < ousting_gaps
  judge.evidence.guesses.leader(@contest.tempo, guess => {
    judge.allows(guess) or (are_few and judge.pulse.last_had(guess))
  })
}

// Once beats have begun, a hint can only help its tempo to lead.
fn Chooser.observe_with_hint(edit self, judge: Judge, leader: Period?) -> HintEffect {
  favorite = if @say == :forfeited { none } else { favorite_over(leader, judge) }
  chosen = favorite else leader
  before = @contest.tempo
  @contest.observe(chosen)

  is_hinted = chosen is some(period) and judge.is_hinted(period)
  @say = next_say(@say, judge.hint is not none and @contest.has_rival(), is_hinted)
  if favorite is none { return HintEffect {} }

  replaced_tempo =
    before is some(last) and @contest.tempo is some(tempo) and not is_same_tempo(last, tempo)
  HintEffect { replaced_leader: true, replaced_tempo }
}

// Returns the hinted tempo, if it should lead in place of this leader.
fn favorite_over(leader: Period?, judge: Judge) -> Period? {
  period = try hinted_in_place_of(try leader, judge)
  needed = if judge.pulse.is_on_at(period) { losing_confidence } else { finding_confidence }
  if judge.evidence.confidence(period) >= needed { period } else { none }
}

// Returns the hinted tempo as it's heard, if the music could be followed at it in place of another.
fn hinted_in_place_of(other: Period, judge: Judge) -> Period? {
  guesses = judge.evidence.guesses
  period = try guesses.best_near(try judge.hint)
  if is_same_tempo(other, period) or not judge.allows(period) { return none }
  if is_same_tempo(2 * other, period) { return period }

  // The scores remember for too long to tell when the music drops to a slower pulse.
  if judge.even is some(hits)
      and hits.gaps >= 2
      and not is_same_tempo(hits.period, period)
      and hits.period > period {
    return none
  }

  if not judge.evidence.is_heard_lately(period) { return none }
  if is_same_tempo(other, 2 * period) or guesses.is_close_to(period, other) { period } else { none }
}
