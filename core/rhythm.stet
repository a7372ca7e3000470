// Turns a stream of onsets into a forecast of the beats.

import ./chooser { Chooser }
import ./contest { Contest, is_fair_change }
import ./evidence { Confidence, Evidence }
import ./hits { EvenHits }
import ./judge { Judge }
import ./onsets { Onset }
import ./placement { Placement }
import ./pulse { Pulse }
import ./quick_start { QuickStart }
import ./settings { Config }
import ./units { Period, ticks_per_hop }

// Beats are expected every `period`, and one of them was `since_beat` ticks before the hop's end.
pub data Forecast {
  period: Period,
  since_beat: u16,
  confidence: Confidence,
  // There's a pulse, but it can't yet be trusted as far ahead as the lead, so it gives no beats.
  is_held_back: Bool = false,
}

pub type Rhythm {
  pub readonly evidence: Evidence,
  pub readonly chooser: Chooser,
  placement: Placement,
  pub readonly quick_start: QuickStart,
  // What `follow` last returned.
  pub readonly forecast: ProofOnly<Forecast?> = proof_only(none),
}
  // The tempo is an allowed one, and so is any rival.
  claim @chooser.contest.is_within(@evidence.guesses.shortest, @evidence.guesses.longest)

// Whether it counts from the latest beat that could have been heard, which takes three hops or so.
pub spec fn Forecast.is_recent(self) -> Bool {
  3 * ticks_per_hop <= @since_beat <= @period + 5 * ticks_per_hop
}

// Whether the next beat is within a quarter of a gap of a hit, and those after it are a whole
// number of gaps apart, to within 4%.
pub spec fn Forecast.lands_on(self, hits: EvenHits) -> Bool {
  4 * hits.ticks_from_hit(@period - Int(@since_beat)) <= hits.period and hits.divide(@period)
}

pub spec fn Rhythm.contest(self) -> Contest { @chooser.contest }

// Returns the tempo that's in use, once one has been chosen.
pub spec fn Rhythm.tempo(self) -> Period? { @contest().tempo }

pub spec fn Rhythm.even_hits(self) -> EvenHits? { @evidence.hits.even() }

// Whether it guesses at just the periods from one of these to the other.
pub spec fn Rhythm.guesses_between(self, shortest: Int, longest: Int) -> Bool {
  @evidence.guesses.shortest == shortest and @evidence.guesses.longest == longest
}

pub fn Rhythm.new(config: Config) -> Rhythm {
  Rhythm {
    evidence: Evidence.new(config),
    chooser: Chooser.new(config),
    placement: Placement.new(),
    quick_start: QuickStart.new(),
  }
}

// Takes a hop's onset. There's no forecast until a tempo has been chosen, or while `is_withheld`
// finds a reason against it. So a tempo can fall silent while its rival still waits.
pub fn Rhythm.follow(
  edit self,
  pulse: Pulse,
  onset: Onset,
  lead_hops: u8,
  hint: Period? = none,
) -> Forecast? {
  claim identical(@forecast, result)
  claim if result is some(forecast) { @tempo() == forecast.period and forecast.is_recent() }

  // The contest sees one more leader, and once beats have begun, only its rule changes the tempo.
  claim @contest().leaders.size == (old self).contest().leaders.size + 1
  claim @contest().takeover_hops == (old self).contest().takeover_hops
  claim if pulse.has_begun() {
    is_fair_change((old self).contest(), @contest(), @contest().takeover_hops)
  }

  // A quick start takes a hint and comes before the beats, and nothing else holds them back.
  claim if pulse.has_begun() {
    @quick_start.carries_on(old @quick_start, 1)
  } else {
    not @quick_start.was_made() or (hint is not none and @quick_start.was_just_made(lead_hops))
  }

  claim if result is some(forecast) and forecast.is_held_back {
    @quick_start.may_hold_back(lead_hops)
  }

  // Its beats land on seven or more even hits, unless those are a half-time passage.
  claim if result is some(forecast) and @even_hits() is some(hits) and hits.gaps >= 6 {
    forecast.lands_on(hits) or pulse.is_half_time(forecast.period, hits)
  }

  // Beats don't begin at double speed, or the hits would then pass for such a passage.
  claim if result is some(forecast) and @even_hits() is some(hits) and not pulse.has_begun() {
    if hits.come_first { 25 * forecast.period >= 24 * hits.period }
  }

  // Nor do they begin again at double speed after a long break.
  claim if result is some(forecast) and @even_hits() is some(hits) {
    if pulse.hops_lost >= pulse.long_break_hops and (hits.come_first or hits.gaps >= 2) {
      not pulse.is_halved(forecast.period, hits)
    }
  }

  @forecast = proof_only(none)
  @evidence.hear(onset)
  var judge = Judge {
    evidence: @evidence,
    even: @evidence.hits.even(),
    pulse,
    hint,
    is_on_trial: @quick_start.is_on_trial(),
  }

  @quick_start.follow(judge, lead_hops)
  hint_effect = @chooser.choose(judge, @quick_start.tempo(@evidence))
  period = try @chooser.contest.tempo

  // The trial goes by the tempo that was chosen, and may end in time for this hop's forecast.
  @quick_start.count_trial(@evidence, period)
  judge.is_on_trial = @quick_start.is_on_trial()

  // Half of a faster tempo's beats are offbeats, so they get no head start.
  if hint_effect.replaced_tempo { @placement.forget_beat() }
  has_moved = @placement.move_to_louder_offbeats(pulse, period)
  if has_moved or hint_effect.replaced_leader { @quick_start.end_run() }
  known_age = @quick_start.beat_age(period)
  since_beat = @placement.place(@evidence.history, period, onset.power, known_age)
  if is_withheld(judge, period, since_beat, lead_hops) { return none }

  forecast = Forecast {
    period,
    since_beat,
    confidence: @quick_start.raise(@evidence.confidence(period)),
    is_held_back: @quick_start.holds_back(@evidence, period, lead_hops),
  }

  @forecast = proof_only(forecast)
  forecast
}

// A forecast is withheld if its tempo doesn't suit the hits, if its beats would fall between even
// ones, or if it would find a pulse when nothing is being played.
fn is_withheld(judge: Judge, period: Period, since_beat: u16, lead_hops: u8) -> Bool {
  not judge.allows(period)
    or judge.is_out_of_step(period, since_beat, lead_hops)
    or not (judge.pulse.is_on() or judge.evidence.activity.is_playing(period))
}
