// Turns a stream of onsets into a forecast of the beats.

import ./contest { Contest, is_fair_change }
import ./evidence { Confidence, Evidence }
import ./hits { EvenHits }
import ./judge { Judge }
import ./onsets { Onset }
import ./placement { Placement }
import ./pulse { Pulse, finding_confidence, losing_confidence }
import ./quick_start { QuickStart }
import ./settings { Config }
import ./units { Period, is_near_hint, is_same_tempo, ticks_per_hop }

// Beats are expected every `period`, and one of them was `since_beat` ticks before the hop's end.
pub data Forecast {
  period: Period,
  since_beat: u16,
  confidence: Confidence,
  // There's a pulse, but it can't yet be trusted as far ahead as the lead, so it gives no beats.
  is_held_back: Bool = false,
}

// After such a break, it takes this many gaps at half speed to put the old tempo out of the
// contest, since a song may come back with a sparse bar. It's one short of being sure, because the
// sound of the break often hides the first hit.
const ousting_gaps = 5

// A hint's say in the contest. If its tempo loses the lead while it waits to take over, the hint
// forfeits that until no rival is waiting. Otherwise two could take turns, and neither take over.
type Say = free | waiting | forfeited

table next_say(say: Say, has_rival: Bool, is_hinted: Bool) -> Say {
  _     | false | _     => :free
  _     | true  | true  => :waiting
  :free | true  | false => :free
  _     | true  | false => :forfeited
}

pub type Rhythm {
  pub readonly evidence: Evidence,
  pub readonly contest: Contest,
  placement: Placement,
  pub readonly quick_start: QuickStart,
  say: Say = :free,
  // What `follow` last returned.
  pub readonly forecast: ProofOnly<Forecast?> = proof_only(none),
}
  claim @contest.is_within(@evidence.guesses.shortest, @evidence.guesses.longest)

// Whether it counts from the latest beat that could have been heard, which takes three hops or so.
pub spec fn Forecast.is_recent(self) -> Bool {
  3 * ticks_per_hop <= @since_beat <= @period + 5 * ticks_per_hop
}

// Whether the next beat is within a quarter of a gap of a hit, and those after it are a whole
// number of gaps apart, to within 4%.
pub spec fn Forecast.lands_on(self, hits: EvenHits) -> Bool {
  4 * hits.ticks_from_hit(@period - Int(@since_beat)) <= hits.period and hits.divide(@period)
}

pub fn Rhythm.new(config: Config) -> Rhythm {
  Rhythm {
    evidence: Evidence.new(config),
    contest: Contest.new(config.hops_in(config.takeover_ms)),
    placement: Placement.new(),
    quick_start: QuickStart.new(),
  }
}

// Takes a hop's onset. There's no forecast until a tempo has been chosen, and none that would put
// beats between even hits. So a tempo can fall silent while its rival still waits.
pub fn Rhythm.follow(
  edit self,
  pulse: Pulse,
  onset: Onset,
  lead_hops: u8,
  hint: Period? = none,
) -> Forecast? {
  claim if pulse.has_begun() {
    is_fair_change(old @contest, @contest, @contest.takeover_hops)
  }

  claim @contest.takeover_hops == old @contest.takeover_hops
  claim @contest.leaders.size == old @contest.leaders.size + 1
  claim if result is some(forecast) { @contest.tempo == forecast.period and forecast.is_recent() }
  claim identical(@forecast, result)
  claim if pulse.has_begun() {
    @quick_start.carries_on(old @quick_start, 1)
  } else {
    not @quick_start.was_made() or (hint is not none and @quick_start.was_just_made(lead_hops))
  }

  claim if result is some(forecast) and forecast.is_held_back {
    @quick_start.may_hold_back(lead_hops)
  }

  claim if result is some(forecast) and @evidence.hits.even() is some(hits) and hits.gaps >= 6 {
    forecast.lands_on(hits) or pulse.is_half_time(forecast.period, hits)
  }

  // Otherwise beats could begin at double speed, and the hits then pass for a half-time passage.
  claim if result is some(forecast)
      and not pulse.has_begun()
      and @evidence.hits.even() is some(hits) {
    if hits.come_first { 25 * forecast.period >= 24 * hits.period }
  }

  // So could beats that begin again after a long break.
  claim if result is some(forecast)
      and pulse.hops_lost >= pulse.long_break_hops
      and @evidence.hits.even() is some(hits) {
    if hits.come_first or hits.gaps >= 2 { not pulse.is_halved(forecast.period, hits) }
  }

  @forecast = proof_only(none)
  @evidence.hear(onset)
  even = @evidence.hits.even()
  @quick_start.follow(Judge { evidence: @evidence, even, pulse, hint }, lead_hops)
  @choose_tempo(pulse, even, hint)
  period = try @contest.tempo
  @quick_start.count_trial(@evidence, period)
  if @placement.move_to_louder_offbeats(pulse, period) { @quick_start.end_run() }
  since_beat =
    @placement.place(@evidence.history, period, onset.power, @quick_start.beat_age(period))

  judge = @judge(pulse, even, hint)
  if not judge.allows(period) or judge.is_out_of_step(period, since_beat, lead_hops) { return none }
  if not pulse.is_on() and not @evidence.activity.is_playing(period) { return none }

  forecast = Forecast {
    period,
    since_beat,
    confidence: @quick_start.raise(@evidence.confidence(period)),
    is_held_back: @quick_start.holds_back(@evidence, period, lead_hops),
  }

  @forecast = proof_only(forecast)
  forecast
}

fn Rhythm.choose_tempo(edit self, pulse: Pulse, even: EvenHits?, hint: Period?) {
  if pulse.has_begun() {
    are_few = even is some(hits) and hits.gaps < ousting_gaps
    leader = @quick_start.tempo(@evidence) else @evidence.guesses.leader(@contest.tempo, guess => {
      @judge(pulse, even, hint).allows(guess) or (are_few and pulse.last_had(guess))
    })

    @observe_with_hint(pulse, leader, hint, even)
    return
  }

  // Until beats begin, every guess takes part, and the hits only judge the winner. A tempo that
  // they hold back has then lost no time if the next hit clears it.
  @contest.observe(@evidence.guesses.leader(@contest.tempo, _ => true), has_begun: false)
  if @contest.tempo is some(tempo) and @judge(pulse, even, hint).verdict(tempo) == :ruled_out {
    @contest.overrule(
      @evidence.guesses.leader(none, guess => @judge(pulse, even, hint).allows(guess))
    )
  }

  expected = hint else return
  @settle_first_tempo(pulse, expected, even)
  if @quick_start.tempo(@evidence) is some(period) { @contest.overrule(period) }
}

// Puts the hinted tempo in place of the first one. That's only done when it can be found, or is
// sure to be soon, so a hint that the sound doesn't bear out costs the contest no time.
fn Rhythm.settle_first_tempo(edit self, pulse: Pulse, hint: Period, even: EvenHits?) {
  tempo = @contest.tempo else return
  period = @preferred_to(pulse, tempo, hint, even) else return

  // Half speed takes longer to score, but is borne out by whatever bears the full speed out.
  is_halving = is_near_hint(hint, 2 * tempo) and @evidence.confidence(tempo) >= finding_confidence
  if is_halving or @evidence.confidence(period) >= finding_confidence {
    @contest.overrule(period)
    @placement.forget_beat()
  }
}

// Once beats have begun, the hinted tempo leads in place of a leader that it's preferred to.
fn Rhythm.observe_with_hint(
  edit self,
  pulse: Pulse,
  leader: Period?,
  hint: Period?,
  even: EvenHits?,
) {
  proved require if leader is some(period) {
    @evidence.guesses.shortest <= period <= @evidence.guesses.longest
  }

  favorite = if @say == :forfeited { none } else { @favorite(pulse, leader, hint, even) }
  chosen = favorite else leader
  before = @contest.tempo
  @contest.observe(chosen)

  is_hinted = hint is some(expected) and chosen is some(period) and is_near_hint(expected, period)
  @say = next_say(@say, hint is not none and @contest.has_rival(), is_hinted)
  if favorite is none { return }
  @quick_start.end_run()

  // Half of a faster tempo's beats are offbeats, so they get no head start.
  if before is some(last) and @contest.tempo is some(tempo) and not is_same_tempo(last, tempo) {
    @placement.forget_beat()
  }
}

// Returns the hinted tempo, if it should lead in place of this leader once beats have begun.
fn Rhythm.favorite(self, pulse: Pulse, leader: Period?, hint: Period?, even: EvenHits?) -> Period? {
  period = try @preferred_to(pulse, try leader, try hint, even)
  needed = if pulse.is_on_at(period) { losing_confidence } else { finding_confidence }
  if @evidence.confidence(period) >= needed { period } else { none }
}

// Returns the hinted tempo as it's heard, if the music could be followed at it in place of another.
fn Rhythm.preferred_to(
  self,
  pulse: Pulse,
  other: Period,
  hint: Period,
  even: EvenHits?,
) -> Period? {
  period = try @evidence.guesses.best_near(hint)
  if is_same_tempo(other, period) or not @judge(pulse, even, hint).allows(period) { return none }
  if is_same_tempo(2 * other, period) { return period }

  // The scores remember for too long to tell when the music drops to a slower pulse.
  if even is some(hits)
      and hits.gaps >= 2
      and not is_same_tempo(hits.period, period)
      and hits.period > period {
    return none
  }

  if not @evidence.is_heard_lately(period) { return none }
  if is_same_tempo(other, 2 * period) or @evidence.guesses.is_close_to(period, other) {
    period
  } else {
    none
  }
}

fn Rhythm.judge(self, pulse: Pulse, even: EvenHits?, hint: Period?) -> Judge {
  Judge { evidence: @evidence, even, pulse, hint, is_on_trial: @quick_start.is_on_trial() }
}
