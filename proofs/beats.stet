// Why a forecast whose next beat is near an even hit has its later beats near them too.

part of beats

proof fn any_beat_is_near_hit(
  config: Config,
  now: Int,
  latest: Forecast?,
  even: EvenHits?,
  event: Event?,
) {
  require is_on_forecast(config, now, latest, event) and gives_warning(config, now, event)

  claim if event is some(:beat(beat)) and latest is some(forecast) and even is some(hits) {
    if forecast.is_recent() and forecast.lands_on(hits) {
      is_near_hit(config, now, hits, beat.position)
    }
  }

  if event is some(:beat(beat)) and latest is some(forecast) and even is some(hits) {
    if forecast.is_recent() and forecast.lands_on(hits) {
      beat_is_near_hit(config, now, forecast, hits, beat.position)
    }
  }
}

proof fn beat_is_near_hit(
  config: Config,
  now: Int,
  forecast: Forecast,
  hits: EvenHits,
  position: Int,
) {
  require position >= now and forecast.is_recent() and forecast.lands_on(hits)
  require frames_past_beat(config, now, forecast, position) * 1000 <= 20 * config.sample_rate

  claim is_near_hit(config, now, hits, position)

  hop = config.hop_frames()
  period = forecast.period
  since = Int(forecast.since_beat)
  frames = config.beat_frames(period)
  from_heard = position - now + since * hop / ticks_per_hop
  beats = from_heard.floor_div(frames)
  put_off = from_heard.floor_mod(frames)
  ahead = (position - now) * ticks_per_hop / hop
  gaps = (period + hits.period / 2) / hits.period
  frames_are_ticks(
    hop,
    period,
    since,
    frames,
    since * hop / ticks_per_hop,
    beats,
    put_off,
    position - now,
    ahead,
  )
  drift = ahead - (period - since) - (beats - 1) * gaps * hits.period
  drift_is_small(period, gaps * hits.period, since, beats - 1, ahead, drift)
  whole_gaps_change_nothing(hits, period - since, (beats - 1) * gaps, drift)
}

// A position that's worked out in frames is where it would be in ticks, but for the rounding of
// each beat, and the two hops by which it may be put off.
proof fn frames_are_ticks(
  hop: HopFrames,
  period: Period,
  since: Int,
  frames: Int,
  since_frames: Int,
  beats: Int,
  put_off: Int,
  ahead_frames: Int,
  ahead: Int,
) {
  require since >= 3 * ticks_per_hop and ahead_frames >= 0 and 0 <= put_off <= 2 * hop + 1
  require 0 <= period * hop - frames * ticks_per_hop < ticks_per_hop
  require 0 <= since * hop - since_frames * ticks_per_hop < ticks_per_hop
  require 0 <= ahead_frames * ticks_per_hop - ahead * hop < hop
  require ahead_frames + since_frames == beats * frames + put_off

  claim beats >= 1 and ahead >= 0
  claim (ahead - (beats * period - since)).abs() <= 520 + 4 * beats
}

// Each beat after the next may be 4% of a beat further from its hit.
proof fn drift_is_small(
  period: Period,
  whole_gaps: Int,
  since: Int,
  later: Int,
  ahead: Int,
  drift: Int,
) {
  require later >= 0 and ahead >= 0 and since <= period + 5 * ticks_per_hop
  require 25 * (period - whole_gaps).abs() <= whole_gaps
  require (ahead - ((later + 1) * period - since)).abs() <= 524 + 4 * later
  require drift == ahead - (period - since) - later * whole_gaps

  claim drift.abs() <= ahead / 20 + 5 * ticks_per_hop / 2
}

proof fn whole_gaps_change_nothing(hits: EvenHits, ticks: Int, gaps: Int, drift: Int) {
  claim hits.ticks_from_hit(ticks + gaps * hits.period + drift)
    <= hits.ticks_from_hit(ticks) + drift.abs()
}
