// Listens to streaming music, and announces its beats slightly ahead of time.

// A panic would end the player's process.
must not panic

part rules, proofs/beats

import ./core/announcer {
  Announcer, Event, LossReason, Position, frames_past_beat, gives_warning, is_in_turn,
  is_on_forecast, keeps_spacing, max_position, reported_bpm,
}
import ./core/contest { is_fair_change }
import ./core/hits { EvenHits }
import ./core/onsets { Onsets }
import ./core/pulse { Pulse }
import ./core/rhythm { Forecast, Rhythm }
import ./core/settings { BadSetting, Config, HopFrames, LeadMs, Settings }
import ./core/silence { Silence, ends_in_silence }
import ./core/standing { Placed, is_in_gap, most_standing }
import ./core/units { Period, ticks_per_hop }

// What came of one call of `listen`.
pub data Heard {
  // How many of the samples were taken. Pass the rest to the next call.
  used: Size,
  event: Event?,
}

// The position is negative, or would pass `max_position`.
pub type BadPosition = out_of_range

// The hint isn't a number from `slowest_bpm` to `fastest_bpm`.
pub type BadHint = out_of_range

// Follows one stream. It owns no memory besides its own struct.
pub type Predictor {
  config: Config,
  hop_start: Position,
  samples_in_hop: Size = 0,
  onsets: Onsets,
  silence: Silence,
  rhythm: Rhythm,
  announcer: Announcer,
  // The period that the player expects. It's kept out of the rhythm, which a silence forgets.
  hinted: Period? = none,
} where samples_in_hop < config.hop_samples()
  // The parts count the times that were set, and 10 s for a long break.
  claim @rhythm.contest().takeover_hops == @config.hops_in(@config.takeover_ms)
  claim @silence.needed == @config.silence_samples()
  claim @pulse().long_break_hops == @config.hops_in(10_000)
  // The guesses are just the allowed tempos, and the tempo in use is one of them.
  claim @rhythm.guesses_between(
    @config.period_at(@config.fastest_bpm),
    @config.period_at(@config.slowest_bpm),
  )
  claim if @rhythm.tempo() is some(period) { @config.allows(period) }
  // While the player has a pulse, it's at the tempo in use.
  claim if @pulse().is_on() { @pulse().last_tempo == @rhythm.tempo() }
  // There's room to remember every waiting beat. They're spaced out, and the last is no further
  // ahead than the longest warning of 2,000 ms, plus the 41 ms by which a beat may be announced
  // early.
  claim @announcer.standing.trails(@announcer.last_beat, @config.sample_rate)
  claim if @announcer.last_beat is some(last) {
    (last - @hop_start) * 1000 <= (2000 + 41) * @config.sample_rate
  }

// Returns a predictor for a stream that starts at frame 0.
export fn Predictor.new(settings: Settings) -> Predictor fails BadSetting {
  claim succeeds == settings.are_in_range()
  claim if succeeds {
    result.config.settings() == settings and result.position() == 0
  }

  claim if succeeds { not result.announcer.pulse.is_on() and result.hinted is none }

  Predictor.starting_at(Config.new(settings), 0)
}

fn Predictor.starting_at(config: Config, position: Position) -> Predictor {
  Predictor {
    config,
    hop_start: position,
    onsets: Onsets.new(config),
    silence: Silence.new(config),
    rhythm: Rhythm.new(config),
    announcer: Announcer.new(config),
  }
}

// Returns the frame that the next sample belongs to.
export fn Predictor.position(self) -> Int {
  claim result == @sample_index() / @config.channels

  @hop_start + @samples_in_hop / @config.channels
}

// Takes interleaved samples, whose full scale is -1 to 1. It stops at the end of the current 10 ms
// of sound, so that a call is short and has at most one event. Call it again with those it left.
// rules.stet spells out the rules that it claims to keep.
export fn Predictor.listen(edit self, samples: [F32]) -> Heard fails BadPosition {
  claim never allocates
  claim terminates
  claim @config == old @config and @hinted == old @hinted
  claim fails == (old @hop_start + @config.hop_frames() > max_position)
  claim if fails { identical(self, old self) }
  claim if succeeds { takes_samples(old self, self, samples, result.used) }

  // Events are in order and in time, and a sustained silence stops them.
  claim if succeeds {
    keeps_spacing(@config, old @announcer, result.event, @announcer)
  }

  claim if succeeds { gives_warning(@config, @position(), result.event) }
  claim if succeeds { is_in_turn(old @announcer, result.event, @announcer) }
  claim if succeeds { gives_true_notice(self, result.event) }
  claim if succeeds { stops_for_silence(old self, self, result.event) }

  // The tempo only jumps once a rival has led for the set time, and it's the one that's reported.
  claim makes_rivals_wait(old self, self) and times_rivals(old self, self)
  claim if succeeds { reports_true_tempo(self, result.event) }

  // The beats are that tempo's, and while there's a pulse, none is left out.
  claim if succeeds { places_beat_by_tempo(self, result.event) }
  claim if succeeds { announces_due_beat(old self, self, result.event) }
  claim holds_back_briefly(old self, self) and starts_quickly_once(old self, self)

  // No beat stands between even hits, unless they're a half-time passage.
  claim if succeeds { begins_no_faster_than_hits(old self, self, result.event) }
  claim if succeeds { places_beat_near_hit(old self, self, result.event) }
  claim leaves_no_beat_in_gap(old self, self)
  claim if succeeds { remembers_new_beat(self, result.event) }
  claim keeps_waiting_beats(old self, self)
  claim if succeeds { bars_passage_after_break(old self, self, result.event) }
  claim times_breaks(old self, self)

  hop_end = Position.of(@hop_start + @config.hop_frames()) else fail :out_of_range
  room = @config.hop_samples() - @samples_in_hop
  used = min(samples.size, room)
  @onsets.hear(samples[..used])
  @silence.hear(samples[..used])
  if used < room {
    @samples_in_hop += used
    return Heard { used, event: none }
  }

  @hop_start = hop_end
  @samples_in_hop = 0
  Heard { used, event: if @silence.is_sustained() { @end_song() } else { @follow_hop() } }
}

// Ends a hop of sustained silence. What comes next may be another song, which shouldn't have to
// displace this one's tempo, or be as loud as it was.
fn Predictor.end_song(edit self) -> Event? {
  @onsets = Onsets.new(@config)
  @rhythm = Rhythm.new(@config)
  @announcer.end_song(@config, @hop_start)
}

// Ends any other hop. Its onset leads to a forecast, and that may lead to an event.
fn Predictor.follow_hop(edit self) -> Event? {
  // Onsets don't depend on volume, so a hint could find a pulse in a silence that isn't yet
  // sustained.
  hint = if @silence.is_unbroken { none } else { @hinted }
  lead_hops = u8(@config.hops_in(@config.lead_ms))
  onset = @onsets.end_hop()
  forecast = @rhythm.follow(@announcer.pulse, onset, lead_hops, hint)

  even = @rhythm.evidence.hits.even()
  event = @announcer.announce(@config, @hop_start, forecast, even)
  proof any_beat_is_near_hit(@config, @hop_start, forecast, even, event)
  event
}

// Changes the least warning of each beat that's announced from now on. Nothing starts over, and the
// beats that were already announced stand.
export fn Predictor.set_lead_ms(edit self, lead_ms: Int) fails BadSetting {
  claim never allocates
  claim terminates
  claim if 0 <= lead_ms <= 2000 { succeeds } else { fails :lead }
  claim if fails { identical(self, old self) }
  claim if succeeds {
    identical(self, Predictor { ..old self, config: Config { ..old @config, lead_ms } })
  }

  @config.lead_ms = LeadMs.of(lead_ms) else fail :lead
}

// Says what tempo to expect, to within 3%, in place of any earlier hint. The sound still decides.
// A hint lasts until it's withdrawn, or until a seek.
export fn Predictor.hint(edit self, bpm: F64) fails BadHint {
  claim never allocates
  claim terminates
  claim succeeds == (F64(@config.slowest_bpm) <= bpm <= F64(@config.fastest_bpm))
  claim if fails { identical(self, old self) }
  claim if succeeds {
    identical(self, Predictor { ..old self, hinted: (old @config).period_of_hint(bpm) })
  }

  @hinted = @config.period_of_hint(bpm) else fail :out_of_range
}

// Takes back the hint, if there is one.
export fn Predictor.withdraw_hint(edit self) {
  claim never allocates
  claim terminates
  claim identical(self, Predictor { ..old self, hinted: none })

  @hinted = none
}

// Forgets all that was heard and any hint, and takes the next sample to begin the frame at
// `position`. Beats that were announced and are still to come are void. If there was a pulse, it
// returns its loss.
export fn Predictor.seek(edit self, position: Int) -> Event? fails BadPosition {
  claim never allocates
  claim terminates
  claim fails == not (0 <= position <= max_position)
  claim if fails { identical(self, old self) }
  claim if succeeds {
    identical(self, Predictor { ..Predictor.new((old @config).settings()), hop_start: position })
  }

  claim if succeeds {
    @position() == position and is_in_turn(old @announcer, result, @announcer)
  }

  claim if succeeds and result is some(event) {
    event is :lost(lost) and lost.position == position and lost.reason == :seek
  }

  start = Position.of(position) else fail :out_of_range
  notice = @announcer.lose(start, :seek)
  self = Predictor.starting_at(@config, start)
  notice
}
