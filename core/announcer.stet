// Decides what the player is told, and when. A forecast only proposes a beat, and the rules about
// order, spacing and warning are all kept here.

import ./evidence { Confidence }
import ./hits { EvenHits }
import ./pulse { Pulse, finding_confidence, losing_confidence }
import ./rhythm { Forecast }
import ./settings { Config }
import ./standing { Placed, Standing, most_standing }
import ./units { ticks_per_hop }

// A stream at the highest rate would take 190,000 years to get this far.
export const max_position = 1 << 62

// A number of frames from the start of the song.
pub type Position = Int where 0 <= it <= max_position

// A beat that's still to come.
pub data Beat {
  // The frame that it falls on.
  position: Int,
  // The tempo, in beats a minute.
  bpm: F64,
  // From 0 to 1. It's near 1 for a drum machine, and falls as the rhythm fades.
  confidence: Confidence,
}

// The pulse was found when the stream was at `position`.
pub data Found { position: Position, bpm: F64 }

// The pulse was lost when the stream was at `position`, which for a seek is where it went. Beats
// after that position are void, and after a seek they all are.
pub data Lost { position: Position, reason: LossReason }

pub type LossReason = no_rhythm | silence | seek

pub type Event = found(Found) | beat(Beat) | lost(Lost)

// A beat is announced once it's within this many hops of the least warning. It's also how far a
// beat may be put off to give that warning or to keep its distance, before it's dropped instead.
const slack_hops = 2

type BeatPosition = Int where 0 <= it <= max_position + (1 << 42)

pub type Announcer {
  pub readonly pulse: Pulse,
  pub readonly last_beat: BeatPosition? = none,
  pub readonly standing: Standing = Standing.new(),
}
  // Losing the pulse makes the waiting beats void.
  claim @pulse.is_on() or @standing.beats.all(beat => beat is none)

// Whether a beat is after the one before it by no less than a beat of the fastest tempo.
pub spec fn keeps_spacing(
  config: Config,
  before: Announcer,
  event: Event?,
  after: Announcer,
) -> Bool {
  some(:beat(beat)) = event else return after.last_beat == before.last_beat
  if after.last_beat != beat.position { return false }
  last = before.last_beat else return true
  (beat.position - last) * config.fastest_bpm >= 60 * config.sample_rate
}

// Whether a beat is ahead of the stream by the lead time, and by at most 41 ms more.
pub spec fn gives_warning(config: Config, now: Int, event: Event?) -> Bool {
  some(:beat(beat)) = event else return true
  ahead = (beat.position - now) * 1000
  config.lead_ms * config.sample_rate <= ahead <= (config.lead_ms + 41) * config.sample_rate
}

// Returns how many frames it is from the forecast's last beat before `position` to that position.
// Its beats are one period apart, counting from the one that was heard.
pub spec fn frames_past_beat(config: Config, now: Int, forecast: Forecast, position: Int) -> Int {
  heard = now - Int(forecast.since_beat) * config.hop_frames() / ticks_per_hop
  (position - heard).floor_mod(config.beat_frames(forecast.period))
}

// Whether a beat is one of the forecast's, put off by at most 20 ms.
pub spec fn is_on_forecast(config: Config, now: Int, latest: Forecast?, event: Event?) -> Bool {
  some(:beat(beat)) = event else return true
  forecast = latest else return false
  frames_past_beat(config, now, forecast, beat.position) * 1000 <= 20 * config.sample_rate
}

// Whether the forecast has a beat at `position` that has the least warning or up to two hops more,
// and isn't too close to the last one or held back. Time moves by one hop, so no beat can slip past
// that span.
pub spec fn Announcer.owes(
  self,
  config: Config,
  now: Int,
  latest: Forecast?,
  position: Int,
) -> Bool {
  forecast = latest else return false
  if forecast.is_held_back { return false }
  spare = position - now - config.frames_in(config.lead_ms)
  if not (0 <= spare <= 2 * config.hop_frames()) { return false }
  if frames_past_beat(config, now, forecast, position) != 0 { return false }
  last = @last_beat else return true
  (position - last) * config.fastest_bpm >= 60 * config.sample_rate
}

// Whether "found" and "lost" take turns, with beats only between them.
pub spec fn is_in_turn(before: Announcer, event: Event?, after: Announcer) -> Bool {
  match event {
    some(:found(_)) => not before.pulse.is_on() and after.pulse.is_on()
    some(:beat(_)) => before.pulse.is_on() and after.pulse.is_on()
    some(:lost(_)) => before.pulse.is_on() and not after.pulse.is_on()
    none => before.pulse.is_on() == after.pulse.is_on()
  }
}

// Returns the tempo that an event gives the player, if it has one.
pub spec fn reported_bpm(event: Event?) -> F64? {
  match event {
    some(:found(found)) => found.bpm
    some(:beat(beat)) => beat.bpm
    some(:lost(_)) | none => none
  }
}

pub fn Announcer.new(config: Config) -> Announcer { Announcer { pulse: Pulse.new(config) } }

// Takes the forecast for the hop that ends at `now`, and the latest hits if they're even.
pub fn Announcer.announce(
  edit self,
  config: Config,
  now: Position,
  latest: Forecast?,
  even: EvenHits? = none,
) -> Event? {
  claim keeps_spacing(config, old self, result, self)
  claim gives_warning(config, now, result)
  claim is_in_turn(old self, result, self)
  claim is_on_forecast(config, now, latest, result)
  claim every position: Int {
    if old @pulse.is_on() and @pulse.is_on() and (old self).owes(config, now, latest, position) {
      result is some(:beat(beat)) and beat.position == position
    }
  }

  claim if reported_bpm(result) is some(bpm) {
    latest is some(used) and identical(bpm, config.bpm_at(used.period))
  }

  claim if result is some(:found(found)) { found.position == now }
  claim if result is some(:lost(lost)) { lost.position == now and lost.reason == :no_rhythm }

  // The pulse is found at a confidence of 0.25. It's lost below 0.12, or to take beats back, which
  // needs seven even hits, or a jump in tempo during fewer.
  spec is_confident = latest is some(used)
    and used.confidence >= if old @pulse.is_on() { 0.12 } else { 0.25 }
  spec has_jumped = latest is some(used)
    and old @pulse.last_tempo is some(last)
    and 25 * (used.period - last).abs() > last

  claim if @pulse.is_on() { is_confident }
  claim if is_confident and not @pulse.is_on() {
    old @pulse.is_on() and even is some(hits) and (hits.gaps >= 6 or has_jumped)
  }

  claim if result is some(:beat(beat)) {
    latest is some(used) and identical(beat.confidence, used.confidence)
  }

  // A hop with no pulse counts toward a long break.
  claim @pulse.is_on() or @pulse.hops_lost == min(old @pulse.hops_lost + 1, @pulse.long_break_hops)

  // While the pulse lasts, the waiting beats only move up for a new one, and they stay spaced out.
  spec added = Int(result is some(:beat(_)))

  claim every age in added..most_standing {
    if @pulse.is_on() { @standing.beats[age] == (old @standing.beats)[age - added] }
  }

  claim if (old @standing).trails(old @last_beat, config.sample_rate) {
    @standing.trails(@last_beat, config.sample_rate)
  }

  had_pulse = @pulse.is_on()
  needed = if had_pulse { losing_confidence } else { finding_confidence }
  forecast = latest else return @lose(now, :no_rhythm)
  if forecast.confidence < needed { return @lose(now, :no_rhythm) }

  due = if had_pulse and not forecast.is_held_back {
    @due_beat(config, now, forecast)
  } else {
    none
  }

  if due is some(position) { @standing.add(Placed { position, period: forecast.period }) }

  // Only losing the pulse takes a beat back. If that's the one just placed, it's never announced.
  if even is some(hits) and @pulse.tempo() is some(before) {
    if @standing.must_be_taken_back(config, now, hits, before, forecast.period) {
      return @lose(now, :no_rhythm)
    }
  }

  @pulse.mark_on(forecast.period)
  @standing.end_hop(config.hops_in(config.lead_ms))
  bpm = config.bpm_at(forecast.period)
  if not had_pulse { return :found(Found { position: now, bpm }) }
  position = try due
  @last_beat = position
  :beat(Beat { position, bpm, confidence: forecast.confidence })
}

// Ends a hop with no pulse, and returns the notice of that if there was one to lose.
pub fn Announcer.lose(edit self, now: Position, reason: LossReason) -> Event? {
  claim not @pulse.is_on() and @last_beat == old @last_beat
  claim if old @pulse.is_on() {
    result == :lost(Lost { position: now, reason })
  } else {
    result is none
  }

  had_pulse = @pulse.is_on()
  @pulse.mark_lost()
  @standing = Standing.new()
  if had_pulse { :lost(Lost { position: now, reason }) } else { none }
}

// Loses the pulse for a sustained silence, and forgets its tempo. The next song's beats still have
// to keep their distance from the last one.
pub fn Announcer.end_song(edit self, config: Config, now: Position) -> Event? {
  notice = @lose(now, :silence)
  @pulse = Pulse.new(config)
  notice
}

// Returns the position of the beat that it's time to announce. A beat stays due for a few hops,
// and it's the gap after the last one that stops it from being announced again.
fn Announcer.due_beat(self, config: Config, now: Position, forecast: Forecast) -> BeatPosition? {
  slack = slack_hops * config.hop_frames()
  soonest = now + config.frames_in(config.lead_ms)
  predicted = first_beat_from(soonest - slack, config, now, forecast)
  if predicted > soonest + slack { return none }

  allowed = if @last_beat is some(last) {
    max(soonest, last + config.min_beat_gap())
  } else {
    soonest
  }

  if allowed > predicted + slack { return none }
  max(predicted, allowed)
}

// Returns the first beat of the forecast that isn't before the frame `start`.
fn first_beat_from(start: Int, config: Config, now: Position, forecast: Forecast) -> Int {
  require now - (1 << 42) <= start <= now + (1 << 42)

  period = config.beat_frames(forecast.period)
  known_beat = now - Int(forecast.since_beat) * config.hop_frames() / ticks_per_hop
  start + (known_beat - start).floor_mod(period)
}
