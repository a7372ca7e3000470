// The rules that `Predictor.listen` is proved to keep. Each is about one call, given the predictor
// before and after it, and the event that it returned. None of this is ever run. The numbers are
// written out, and not shared with the code, so that one slip can't change both.

part of beats

// --- What the rules speak of ---

spec fn Predictor.sample_index(self) -> Int { @hop_start * @config.channels + @samples_in_hop }

spec fn Predictor.is_in_silence(self) -> Bool {
  ends_in_silence(@silence.heard, @config.silence_samples())
}

spec fn Predictor.pulse(self) -> Pulse { @announcer.pulse }

spec fn Predictor.waiting_beats(self) -> [Placed?; most_standing] { @announcer.standing.beats }

spec fn Predictor.lead_hops(self) -> Int { @config.hops_in(@config.lead_ms) }

spec fn ends_hop(before: Predictor, after: Predictor) -> Bool {
  after.hop_start != before.hop_start
}

// --- Samples and events ---

// The first `used` samples are taken, and that's at least one if there are any. A call ends one hop
// at most.
spec fn takes_samples(before: Predictor, after: Predictor, samples: [F32], used: Int) -> Bool {
  min(1, samples.size) <= used <= samples.size
    and after.sample_index() == before.sample_index() + used
    and identical(after.silence.heard, before.silence.heard + samples[..used])
    and (not ends_hop(before, after)
      or after.hop_start == before.hop_start + after.config.hop_frames())
}

// A notice says where the stream is, and a loss says why.
spec fn gives_true_notice(after: Predictor, event: Event?) -> Bool {
  reason: LossReason = if after.is_in_silence() { :silence } else { :no_rhythm }
  match event {
    some(:found(found)) => found.position == after.position()
    some(:lost(lost)) => lost.position == after.position() and lost.reason == reason
    some(:beat(_)) | none => true
  }
}

// In a sustained silence, there's no beat and no "found". By the end of the hop the pulse is gone,
// and what comes next is heard as a new predictor would hear it.
spec fn stops_for_silence(before: Predictor, after: Predictor, event: Event?) -> Bool {
  if not after.is_in_silence() { return true }
  has_started_over = not after.pulse().is_on()
    and after.pulse() == Pulse.new(after.config)
    and identical(after.onsets, Onsets.new(after.config))
    and identical(after.rhythm, Rhythm.new(after.config))
  event is none | some(:lost(_)) and (not ends_hop(before, after) or has_started_over)
}

// --- The tempo ---

// Once beats have begun, the tempo only jumps to a rival that has led for the takeover time, until
// a sustained silence forgets it.
spec fn makes_rivals_wait(before: Predictor, after: Predictor) -> Bool {
  if not before.pulse().has_begun() { return true }
  if after.is_in_silence() and after.rhythm.tempo() is none { return true }
  wait = after.config.hops_in(after.config.takeover_ms)
  after.pulse().has_begun()
    and is_fair_change(before.rhythm.contest(), after.rhythm.contest(), wait)
}

// That time is counted truly, since the contest sees one leader for each hop of sound.
spec fn times_rivals(before: Predictor, after: Predictor) -> Bool {
  seen = after.rhythm.contest().leaders.size - before.rhythm.contest().leaders.size
  after.is_in_silence() or seen == Int(ends_hop(before, after))
}

// An event reports the tempo that's in use, which is an allowed one, and true of its beats.
spec fn reports_true_tempo(after: Predictor, event: Event?) -> Bool {
  bpm = reported_bpm(event) else return true
  period = after.rhythm.tempo() else return false
  config = after.config
  identical(bpm, config.bpm_at(period))
    and F64(config.slowest_bpm) <= bpm <= F64(config.fastest_bpm)
    and config.is_tempo_of(config.beat_frames(period), bpm)
}

// --- The beats ---

// A beat is one of the latest forecast's, and that has the tempo that's in use.
spec fn places_beat_by_tempo(after: Predictor, event: Event?) -> Bool {
  if event is not some(:beat(_)) { return true }
  forecast = after.rhythm.forecast else return false
  after.rhythm.tempo() == forecast.period
    and is_on_forecast(after.config, after.position(), forecast, event)
}

// While there's a pulse, there's a forecast, and none of its beats is left out when it's due.
spec fn announces_due_beat(before: Predictor, after: Predictor, event: Event?) -> Bool {
  if not (ends_hop(before, after) and after.pulse().is_on()) { return true }
  after.rhythm.forecast is not none and every position: Int {
    if before.pulse().is_on()
        and before.announcer.owes(after.config, after.position(), after.rhythm.forecast, position) {
      event is some(:beat(beat)) and beat.position == position
    }
  }
}

// Beats are only held back within 3 s of a quick start, for a longer warning than it had.
spec fn holds_back_briefly(before: Predictor, after: Predictor) -> Bool {
  is_held_back =
    ends_hop(before, after) and after.rhythm.forecast is some(used) and used.is_held_back
  not is_held_back or after.rhythm.quick_start.may_hold_back(after.lead_hops())
}

// A quick start takes a hint, and is only made as the beats begin. From then on it just gets older.
spec fn starts_quickly_once(before: Predictor, after: Predictor) -> Bool {
  if not after.pulse().has_begun() { return true }
  start = after.rhythm.quick_start
  if before.pulse().has_begun() {
    start.carries_on(before.rhythm.quick_start, Int(ends_hop(before, after)))
  } else {
    not start.was_made() or (after.hinted is not none and start.was_just_made(after.lead_hops()))
  }
}

// --- Even hits ---

// The first tempo is no faster than even hits that are all that's been heard, to within 4%.
spec fn begins_no_faster_than_hits(before: Predictor, after: Predictor, event: Event?) -> Bool {
  if event is not some(:found(_)) or before.pulse().has_begun() { return true }
  hits = after.rhythm.even_hits() else return true
  not hits.come_first or (after.rhythm.tempo() is some(period) and 25 * period >= 24 * hits.period)
}

// From the seventh even hit on, a new beat is near a hit, unless they're a half-time passage.
spec fn places_beat_near_hit(before: Predictor, after: Predictor, event: Event?) -> Bool {
  some(:beat(beat)) = event else return true
  period = after.rhythm.tempo() else return true
  hits = after.rhythm.even_hits() else return true
  hits.gaps < 6
    or is_near_hit(after.config, after.position(), hits, beat.position)
    or before.pulse().is_half_time(period, hits)
}

// Whether a position is within a quarter of a gap of where one of these hits will be. It's allowed
// 25 ms more, since a beat may be put off, and 5% of how far ahead it is, since tempos differ a
// little.
spec fn is_near_hit(config: Config, now: Int, hits: EvenHits, position: Int) -> Bool {
  ahead = (position - now) * ticks_per_hop / config.hop_frames()
  hits.ticks_from_hit(ahead) <= hits.period / 4 + 5 * ticks_per_hop / 2 + ahead / 20
}

// No beat is left waiting in the gap after the seventh even hit or a later one, whatever its
// warning. Those of a half-time passage may be, until its twentieth hit.
spec fn leaves_no_beat_in_gap(before: Predictor, after: Predictor) -> Bool {
  if not ends_hop(before, after) { return true }
  period = after.rhythm.tempo() else return true
  hits = after.rhythm.even_hits() else return true
  every age in 0..most_standing {
    if after.waiting_beats()[age] is some(beat) {
      hits.gaps < 6
        or not is_in_gap(after.config, after.hop_start, hits, beat.position)
        or (hits.gaps + 1 < 20 and (hits.are_half_of(period) or hits.are_half_of(beat.period)))
    }
  }
}

// That covers every beat, since each is remembered when it's announced.
spec fn remembers_new_beat(after: Predictor, event: Event?) -> Bool {
  some(:beat(beat)) = event else return true
  after.rhythm.tempo() is some(period)
    and after.waiting_beats()[0] == Placed { position: beat.position, period }
}

// A beat is remembered until it has come, or has been made void.
spec fn keeps_waiting_beats(before: Predictor, after: Predictor) -> Bool {
  every age in 0..most_standing {
    if after.pulse().is_on()
        and before.waiting_beats()[age] is some(beat)
        and beat.position >= after.hop_start {
      after.waiting_beats().has(beat)
    }
  }
}

// After 10 s with no pulse, the old tempo isn't found again from even hits at half its speed.
spec fn bars_passage_after_break(before: Predictor, after: Predictor, event: Event?) -> Bool {
  if event is not some(:found(_)) { return true }
  if before.pulse().hops_lost < after.config.hops_in(10_000) { return true }
  hits = after.rhythm.even_hits() else return true
  if not (hits.come_first or hits.gaps >= 2) { return true }
  after.rhythm.tempo() is some(period) and not before.pulse().is_halved(period, hits)
}

// Such a break is timed from the loss of the pulse, a hop at a time. Its old tempo is one that the
// player had a pulse at.
spec fn times_breaks(before: Predictor, after: Predictor) -> Bool {
  (earlier, pulse) = (before.pulse(), after.pulse())
  hops_lost = if not ends_hop(before, after) {
    earlier.hops_lost
  } else if pulse.is_on() {
    0
  } else {
    min(earlier.hops_lost + 1, after.config.hops_in(10_000))
  }

  (after.is_in_silence() or pulse.hops_lost == hops_lost)
    and (pulse.is_on() or pulse.last_tempo is none or pulse.last_tempo == earlier.last_tempo)
}
