// Listens to streaming music, and announces its beats slightly ahead of time.

// A panic would end the player's process.
must not panic

part proofs/beats

import ./core/announcer {
  Announcer, Event, Position, frames_past_beat, gives_warning, is_in_turn, is_on_forecast,
  keeps_spacing, max_position, reported_bpm,
}
import ./core/contest { is_fair_change }
import ./core/hits { EvenHits }
import ./core/onsets { Onsets }
import ./core/pulse { Pulse }
import ./core/rhythm { Forecast, Rhythm }
import ./core/settings { BadSetting, Config, HopFrames, LeadMs, Settings }
import ./core/silence { Silence, ends_in_silence }
import ./core/standing { Placed, is_in_gap, most_standing }
import ./core/units { Period, ticks_per_hop }

// What came of one call of `listen`.
pub data Heard {
  // How many of the samples were taken. Pass the rest to the next call.
  used: Size,
  event: Event?,
}

// The position is negative, or would pass `max_position`.
pub type BadPosition = out_of_range

// The hint isn't a number from `slowest_bpm` to `fastest_bpm`.
pub type BadHint = out_of_range

// Follows one stream. It owns no memory besides its own struct.
pub type Predictor {
  config: Config,
  hop_start: Position,
  samples_in_hop: Size = 0,
  onsets: Onsets,
  silence: Silence,
  rhythm: Rhythm,
  announcer: Announcer,
  // The period that the player expects. It's kept out of the rhythm, which a silence forgets.
  hinted: Period? = none,
} where samples_in_hop < config.hop_samples()
  claim @rhythm.chooser.contest.takeover_hops == @config.hops_in(@config.takeover_ms)
  claim @announcer.pulse.long_break_hops == @config.hops_in(10_000)
  claim @rhythm.evidence.guesses.shortest == @config.period_at(@config.fastest_bpm)
  claim @rhythm.evidence.guesses.longest == @config.period_at(@config.slowest_bpm)
  claim if @rhythm.chooser.contest.tempo is some(period) { @config.allows(period) }
  claim if @announcer.pulse.is_on() { @announcer.pulse.last_tempo == @rhythm.chooser.contest.tempo }
  claim @silence.needed == @config.silence_samples()
  claim @announcer.standing.trails(@announcer.last_beat, @config.sample_rate)
  claim if @announcer.last_beat is some(last) {
    (last - @hop_start) * 1000 <= 2041 * @config.sample_rate
  }

// Returns a predictor for a stream that starts at frame 0.
export fn Predictor.new(settings: Settings) -> Predictor fails BadSetting {
  claim succeeds == settings.are_in_range()
  claim if succeeds {
    result.config.settings() == settings and result.position() == 0
  }

  claim if succeeds { not result.announcer.pulse.is_on() and result.hinted is none }

  Predictor.starting_at(Config.new(settings), 0)
}

fn Predictor.starting_at(config: Config, position: Position) -> Predictor {
  Predictor {
    config,
    hop_start: position,
    onsets: Onsets.new(config),
    silence: Silence.new(config),
    rhythm: Rhythm.new(config),
    announcer: Announcer.new(config),
  }
}

// Returns the frame that the next sample belongs to.
export fn Predictor.position(self) -> Int {
  claim result == @sample_index() / @config.channels

  @hop_start + @samples_in_hop / @config.channels
}

spec fn Predictor.sample_index(self) -> Int { @hop_start * @config.channels + @samples_in_hop }

// Whether a pulse has been found since the start, the last seek or the last sustained silence.
spec fn Predictor.has_begun(self) -> Bool { @announcer.pulse.last_tempo is not none }

spec fn Predictor.is_in_silence(self) -> Bool {
  ends_in_silence(@silence.heard, @config.silence_samples())
}

// Whether a position is within a quarter of a gap of where one of these hits will be. It's allowed
// 25 ms more, since a beat may be put off, and 5% of how far ahead it is, since tempos differ a
// little.
spec fn is_near_hit(config: Config, now: Int, hits: EvenHits, position: Int) -> Bool {
  ahead = (position - now) * ticks_per_hop / config.hop_frames()
  hits.ticks_from_hit(ahead) <= hits.period / 4 + 5 * ticks_per_hop / 2 + ahead / 20
}

// Takes interleaved samples, whose full scale is -1 to 1. It stops at the end of the current 10 ms
// of sound, so that a call is short and has at most one event. Call it again with those it left.
export fn Predictor.listen(edit self, samples: [F32]) -> Heard fails BadPosition {
  claim never allocates
  claim terminates
  claim @config == old @config and @hinted == old @hinted
  claim fails == (old @hop_start + @config.hop_frames() > max_position)
  claim if fails { identical(self, old self) }
  claim if succeeds {
    min(1, samples.size) <= result.used <= samples.size
      and @sample_index() == (old self).sample_index() + result.used
  }

  claim if succeeds {
    keeps_spacing(@config, old @announcer, result.event, @announcer)
  }

  claim if succeeds { gives_warning(@config, @position(), result.event) }
  claim if succeeds { is_in_turn(old @announcer, result.event, @announcer) }

  // A notice says where the stream is, and a loss says why.
  claim if succeeds and result.event is some(:found(found)) { found.position == @position() }
  claim if succeeds and result.event is some(:lost(lost)) {
    lost.position == @position()
      and lost.reason == if @is_in_silence() { :silence } else { :no_rhythm }
  }

  // Once a silence has lasted for the set time, the pulse is gone by the end of that hop.
  claim if succeeds {
    identical(@silence.heard, old @silence.heard + samples[..result.used])
  }

  claim if succeeds and @is_in_silence() {
    result.event is none | some(:lost(_))
      and (@hop_start == old @hop_start or not @announcer.pulse.is_on())
  }

  // What comes after that is heard as a new predictor would hear it.
  claim if succeeds and @is_in_silence() and @hop_start != old @hop_start {
    identical(@onsets, Onsets.new(@config))
      and identical(@rhythm, Rhythm.new(@config))
      and @announcer.pulse == Pulse.new(@config)
  }

  // Once beats have begun, the tempo only changes by the contest's rule, until a silence makes us
  // forget it.
  claim if (old self).has_begun() {
    (@has_begun()
        and is_fair_change(
          old @rhythm.chooser.contest,
          @rhythm.chooser.contest,
          @config.hops_in(@config.takeover_ms),
        ))
      or (@is_in_silence() and @rhythm.chooser.contest.tempo is none)
  }

  // The contest sees one leader for each hop of sound, and it's that tempo which is reported.
  claim @hop_start == old @hop_start or @hop_start == old @hop_start + @config.hop_frames()
  claim @is_in_silence()
    or @rhythm.chooser.contest.leaders.size
      == old @rhythm.chooser.contest.leaders.size + Int(@hop_start != old @hop_start)
  claim if succeeds and reported_bpm(result.event) is some(bpm) {
    @rhythm.chooser.contest.tempo is some(period) and identical(bpm, @config.bpm_at(period))
  }

  claim if succeeds and reported_bpm(result.event) is some(bpm) {
    F64(@config.slowest_bpm) <= bpm <= F64(@config.fastest_bpm)
  }

  claim if succeeds and reported_bpm(result.event) is some(bpm) {
    @rhythm.chooser.contest.tempo is some(period)
      and @config.is_tempo_of(@config.beat_frames(period), bpm)
  }

  // The beats are those of a forecast at that tempo, and while there's a pulse, none is left out.
  claim if succeeds and result.event is some(:beat(_)) {
    @rhythm.forecast is some(used) and @rhythm.chooser.contest.tempo == used.period
  }

  claim if succeeds {
    is_on_forecast(@config, @position(), @rhythm.forecast, result.event)
  }

  claim if succeeds and @hop_start != old @hop_start and @announcer.pulse.is_on() {
    @rhythm.forecast is not none and every position: Int {
      if (old @announcer.pulse).is_on()
          and (old @announcer).owes(@config, @position(), @rhythm.forecast, position) {
        result.event is some(:beat(beat)) and beat.position == position
      }
    }
  }

  // They're only held back within 3 s of a hint's quick start, for a longer warning than it had.
  claim if @hop_start != old @hop_start and @rhythm.forecast is some(used) and used.is_held_back {
    @rhythm.quick_start.may_hold_back(@config.hops_in(@config.lead_ms))
  }

  claim if not (old self).has_begun() and @has_begun() {
    not @rhythm.quick_start.was_made()
      or (@hinted is not none
        and @rhythm.quick_start.was_just_made(@config.hops_in(@config.lead_ms)))
  }

  claim if (old self).has_begun() and @has_begun() {
    @rhythm.quick_start.carries_on(old @rhythm.quick_start, Int(@hop_start != old @hop_start))
  }

  // No beat falls between even hits, unless they're a half-time passage.
  claim if succeeds
      and result.event is some(:beat(beat))
      and @rhythm.chooser.contest.tempo is some(period) {
    if @rhythm.evidence.hits.even() is some(hits) and hits.gaps >= 6 {
      is_near_hit(@config, @position(), hits, beat.position)
        or (old @announcer.pulse).is_half_time(period, hits)
    }
  }

  // Each beat is remembered until it has come, or has been made void.
  claim if succeeds and result.event is some(:beat(beat)) {
    @rhythm.chooser.contest.tempo is some(period)
      and @announcer.standing.beats[0] == Placed { position: beat.position, period }
  }

  claim every age in 0..most_standing {
    if @announcer.pulse.is_on()
        and old @announcer.standing.beats[age] is some(beat)
        and beat.position >= @hop_start {
      @announcer.standing.beats.has(beat)
    }
  }

  // None is left standing in the gap after the seventh even hit or a later one, whatever its
  // warning.
  claim every age in 0..most_standing {
    if @hop_start != old @hop_start
        and @announcer.standing.beats[age] is some(beat)
        and @rhythm.evidence.hits.even() is some(hits)
        and @rhythm.chooser.contest.tempo is some(period) {
      hits.gaps < 6
        or not is_in_gap(@config, @hop_start, hits, beat.position)
        or (hits.gaps + 1 < 20 and (hits.are_half_of(period) or hits.are_half_of(beat.period)))
    }
  }

  // A tempo only counts as one that the beats had if the player had a pulse at it.
  claim @announcer.pulse.is_on()
    or @announcer.pulse.last_tempo is none
    or @announcer.pulse.last_tempo == old @announcer.pulse.last_tempo

  // A break is timed from the loss of the pulse, a hop at a time.
  claim @is_in_silence()
    or @announcer.pulse.hops_lost
      == if @hop_start == old @hop_start {
        old @announcer.pulse.hops_lost
      } else if @announcer.pulse.is_on() {
        0
      } else {
        min(old @announcer.pulse.hops_lost + 1, @config.hops_in(10_000))
      }

  // After 10 s of that, the old tempo isn't found again from even hits at half its speed.
  claim if succeeds
      and result.event is some(:found(_))
      and old @announcer.pulse.hops_lost >= @config.hops_in(10_000) {
    if @rhythm.evidence.hits.even() is some(hits) and (hits.come_first or hits.gaps >= 2) {
      @rhythm.chooser.contest.tempo is some(period)
        and not (old @announcer.pulse).is_halved(period, hits)
    }
  }

  // The first tempo is no faster than even hits that are all that's been heard.
  claim if succeeds and result.event is some(:found(_)) and not (old self).has_begun() {
    if @rhythm.evidence.hits.even() is some(hits) and hits.come_first {
      @rhythm.chooser.contest.tempo is some(period) and 25 * period >= 24 * hits.period
    }
  }

  hop_end = Position.of(@hop_start + @config.hop_frames()) else fail :out_of_range
  room = @config.hop_samples() - @samples_in_hop
  used = min(samples.size, room)
  @onsets.hear(samples[..used])
  @silence.hear(samples[..used])
  if used < room {
    @samples_in_hop += used
    return Heard { used, event: none }
  }

  @hop_start = hop_end
  @samples_in_hop = 0
  Heard { used, event: if @silence.is_sustained() { @end_song() } else { @follow_hop() } }
}

// Ends a hop of sustained silence. What comes next may be another song, which shouldn't have to
// displace this one's tempo, or be as loud as it was.
fn Predictor.end_song(edit self) -> Event? {
  @onsets = Onsets.new(@config)
  @rhythm = Rhythm.new(@config)
  @announcer.end_song(@config, @hop_start)
}

// Ends any other hop. Its onset leads to a forecast, and that may lead to an event.
fn Predictor.follow_hop(edit self) -> Event? {
  // Onsets don't depend on volume, so a hint could find a pulse in a silence that isn't yet
  // sustained.
  hint = if @silence.is_unbroken { none } else { @hinted }
  lead_hops = u8(@config.hops_in(@config.lead_ms))
  onset = @onsets.end_hop()
  forecast = @rhythm.follow(@announcer.pulse, onset, lead_hops, hint)

  even = @rhythm.evidence.hits.even()
  event = @announcer.announce(@config, @hop_start, forecast, even)
  proof any_beat_is_near_hit(@config, @hop_start, forecast, even, event)
  event
}

// Changes the least warning of each beat that's announced from now on. Nothing starts over, and the
// beats that were already announced stand.
export fn Predictor.set_lead_ms(edit self, lead_ms: Int) fails BadSetting {
  claim never allocates
  claim terminates
  claim if 0 <= lead_ms <= 2000 { succeeds } else { fails :lead }
  claim if fails { identical(self, old self) }
  claim if succeeds {
    identical(self, Predictor { ..old self, config: Config { ..old @config, lead_ms } })
  }

  @config.lead_ms = LeadMs.of(lead_ms) else fail :lead
}

// Says what tempo to expect, to within 3%, in place of any earlier hint. The sound still decides.
// A hint lasts until it's withdrawn, or until a seek.
export fn Predictor.hint(edit self, bpm: F64) fails BadHint {
  claim never allocates
  claim terminates
  claim succeeds == (F64(@config.slowest_bpm) <= bpm <= F64(@config.fastest_bpm))
  claim if fails { identical(self, old self) }
  claim if succeeds {
    identical(self, Predictor { ..old self, hinted: (old @config).period_of_hint(bpm) })
  }

  @hinted = @config.period_of_hint(bpm) else fail :out_of_range
}

// Takes back the hint, if there is one.
export fn Predictor.withdraw_hint(edit self) {
  claim never allocates
  claim terminates
  claim identical(self, Predictor { ..old self, hinted: none })

  @hinted = none
}

// Forgets all that was heard and any hint, and takes the next sample to begin the frame at
// `position`. Beats that were announced and are still to come are void. If there was a pulse, it
// returns its loss.
export fn Predictor.seek(edit self, position: Int) -> Event? fails BadPosition {
  claim never allocates
  claim terminates
  claim fails == not (0 <= position <= max_position)
  claim if fails { identical(self, old self) }
  claim if succeeds {
    identical(self, Predictor { ..Predictor.new((old @config).settings()), hop_start: position })
  }

  claim if succeeds {
    @position() == position and is_in_turn(old @announcer, result, @announcer)
  }

  claim if succeeds and result is some(event) {
    event is :lost(lost) and lost.position == position and lost.reason == :seek
  }

  start = Position.of(position) else fail :out_of_range
  notice = @announcer.lose(start, :seek)
  self = Predictor.starting_at(@config, start)
  notice
}
