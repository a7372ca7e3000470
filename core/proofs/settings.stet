// Why the tempo that's reported for a period is true of its beat in frames, despite all rounding.

part of settings

proof fn reported_tempo_is_true(config: Config, period: Period) {
  require config.allows(period)

  claim config.is_tempo_of(
    config.beat_frames(period),
    (F64(config.ticks_per_minute()) / F64(period)).clamp(
      F64(config.slowest_bpm),
      F64(config.fastest_bpm),
    ),
  )

  minute = config.ticks_per_minute()
  frames = config.beat_frames(period)
  rounding_loses_little(config.sample_rate, config.hop_frames(), minute, period, frames)
  quotient_is_true(config.sample_rate, minute, period, frames)
  allowed_period_is_in_range(minute, period, config.slowest_bpm, config.fastest_bpm)
  clamp_moves_little(minute, period, config.slowest_bpm, config.fastest_bpm)
}

proof fn rounding_loses_little(
  rate: SampleRate,
  hop: HopFrames,
  minute: TicksPerMinute,
  period: Period,
  frames: BeatFrames,
) {
  require minute * hop <= 60 * ticks_per_hop * rate < (minute + 1) * hop
  require ticks_per_hop * frames <= period * hop < ticks_per_hop * (frames + 1)

  claim 5996 * rate * period <= 100 * minute * frames <= 6000 * rate * period

  prove ticks_per_hop * minute * frames <= minute * period * hop
}

proof fn quotient_is_true(
  rate: SampleRate,
  minute: TicksPerMinute,
  period: Period,
  frames: BeatFrames,
) {
  require 5996 * rate * period <= 100 * minute * frames <= 6000 * rate * period

  claim 59.959 * F64(rate) <= F64(minute) / F64(period) * F64(frames) <= 60.002 * F64(rate)

  ratio_converts(rate * period, minute * frames)
}

proof fn ratio_converts(a: Int, b: Int) {
  require 1 <= a < 1 << 42, 1 <= b < 1 << 42, 5996 * a <= 100 * b <= 6000 * a

  claim 59.9599 * F64(a) <= F64(b) <= 60.0001 * F64(a)
}

proof fn allowed_period_is_in_range(
  minute: TicksPerMinute,
  period: Period,
  slowest: Bpm,
  fastest: Bpm,
) {
  require minute / fastest <= period <= minute / slowest

  claim slowest * period <= minute and 5000 * minute <= 5001 * fastest * period
}

proof fn clamp_moves_little(minute: TicksPerMinute, period: Period, slowest: Bpm, fastest: Bpm) {
  require slowest <= fastest, slowest * period <= minute, 5000 * minute <= 5001 * fastest * period

  spec bpm = F64(minute) / F64(period)
  claim 0.9997 * bpm <= bpm.clamp(F64(slowest), F64(fastest)) <= 1.0001 * bpm
}
