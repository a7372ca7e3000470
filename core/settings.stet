// What the player chooses, and what those choices come to in frames, hops and ticks.

part proofs/settings

import ./units { Period, hops_per_second, ticks_per_hop }

pub data Settings {
  // Frames a second, from 8,000 to 768,000.
  sample_rate: Int,
  // How many channels are interleaved in the samples, from 1 to 32.
  channels: Int,
  // The allowed tempos in beats a minute, somewhere from 30 to 300.
  slowest_bpm: Int = 60,
  fastest_bpm: Int = 200,
  // The least warning that's given of a beat, from 0 to 2,000.
  lead_ms: Int = 100,
  // How long a rival tempo has to lead before it takes over.
  takeover_ms: Int = 3000,
  // How long a silence has to last to stop the beats. It can't be 0.
  silence_ms: Int = 1500,
}

// Returns the default settings for a stream.
export fn Settings.new(sample_rate: Int, channels: Int) -> Settings {
  Settings { sample_rate, channels }
}

pub spec fn Settings.are_in_range(self) -> Bool {
  8000 <= @sample_rate <= 768_000
    and 1 <= @channels <= 32
    and 30 <= @slowest_bpm <= @fastest_bpm <= 300
    and 0 <= @lead_ms <= 2000
    and 0 <= @takeover_ms < 1 << 31
    and 1 <= @silence_ms < 1 << 31
}

// The setting that's out of range.
pub type BadSetting = sample_rate | channels | tempo_range | lead | takeover | silence

pub const max_channels = 32

pub type SampleRate = Int where 8000 <= it <= 768_000
pub type Channels = Int where 1 <= it <= max_channels
pub type Bpm = Int where 30 <= it <= 300
pub type Milliseconds = Int where 0 <= it < 1 << 31

// Any further ahead, a small error in the tempo can put a beat between two hits.
pub type LeadMs = Int where 0 <= it <= 2000

// Settings that are known to be in range.
pub data Config {
  sample_rate: SampleRate,
  channels: Channels,
  slowest_bpm: Bpm,
  fastest_bpm: Bpm,
  lead_ms: LeadMs,
  takeover_ms: Milliseconds,
  silence_ms: Milliseconds,
} where slowest_bpm <= fastest_bpm and silence_ms > 0

pub fn Config.new(settings: Settings) -> Config fails BadSetting {
  claim succeeds == settings.are_in_range()
  claim if succeeds { result.settings() == settings }

  sample_rate = SampleRate.of(settings.sample_rate) else fail :sample_rate
  channels = Channels.of(settings.channels) else fail :channels
  slowest_bpm = Bpm.of(settings.slowest_bpm) else fail :tempo_range
  fastest_bpm = Bpm.of(settings.fastest_bpm) else fail :tempo_range
  if slowest_bpm > fastest_bpm { fail :tempo_range }
  lead_ms = LeadMs.of(settings.lead_ms) else fail :lead
  takeover_ms = Milliseconds.of(settings.takeover_ms) else fail :takeover
  silence_ms = Milliseconds.of(settings.silence_ms) else fail :silence
  if silence_ms == 0 { fail :silence }

  Config { sample_rate, channels, slowest_bpm, fastest_bpm, lead_ms, takeover_ms, silence_ms }
}

pub spec fn Config.settings(self) -> Settings {
  Settings {
    sample_rate: @sample_rate,
    channels: @channels,
    slowest_bpm: @slowest_bpm,
    fastest_bpm: @fastest_bpm,
    lead_ms: @lead_ms,
    takeover_ms: @takeover_ms,
    silence_ms: @silence_ms,
  }
}

pub type HopFrames = Int where 80 <= it <= 7680

pub type BeatFrames = Int where 1600 <= it < 1 << 21

// Returns the most frames that fit in 10 ms.
pub fn Config.hop_frames(self) -> HopFrames {
  claim result * 1000 <= 10 * @sample_rate < (result + 1) * 1000

  @sample_rate / hops_per_second
}

pub fn Config.hop_samples(self) -> Size { @hop_frames() * @channels }

// Returns the fewest frames that last at least this long.
pub fn Config.frames_in(self, time: Milliseconds) -> Int {
  claim 0 <= result < 1 << 41
  claim 0 <= result * 1000 - time * @sample_rate < 1000

  (time * @sample_rate).ceil_div(1000)
}

// Returns the fewest frames between two beats that aren't faster than the fastest tempo.
pub fn Config.min_beat_gap(self) -> Int {
  claim 0 < result < 1 << 21
  claim 0 <= result * @fastest_bpm - 60 * @sample_rate < @fastest_bpm

  (60 * @sample_rate).ceil_div(@fastest_bpm)
}

// Returns the fewest hops that last at least this long.
pub fn Config.hops_in(self, time: Milliseconds) -> Size {
  claim result * @hop_frames() * 1000 >= time * @sample_rate
  claim (result - 1) * @hop_frames() * 1000 < time * @sample_rate

  @frames_in(time).ceil_div(@hop_frames())
}

// Returns the samples in the fewest frames that last at least the silence time.
pub fn Config.silence_samples(self) -> Size {
  claim 0 <= result * 1000 - @silence_ms * @sample_rate * @channels < 1000 * @channels

  @frames_in(@silence_ms) * @channels
}

pub fn Config.period_at(self, bpm: Bpm) -> Period { @ticks_per_minute() / bpm }

// Returns none unless the hint is an allowed tempo, which NaN isn't.
pub fn Config.period_of_hint(self, bpm: F64) -> Period? {
  if not (F64(@slowest_bpm) <= bpm <= F64(@fastest_bpm)) { return none }
  Period.of(try (F64(@ticks_per_minute()) / bpm).to_int())
}

// Whether this is the period of an allowed tempo, once that's rounded down to whole ticks.
pub spec fn Config.allows(self, period: Int) -> Bool {
  @period_at(@fastest_bpm) <= period <= @period_at(@slowest_bpm)
}

// Returns the whole frames in a beat of this period.
pub fn Config.beat_frames(self, period: Period) -> BeatFrames {
  period * @hop_frames() / ticks_per_hop
}

// Whether beats that are `frames` apart have this tempo, to within 0.1%.
pub spec fn Config.is_tempo_of(self, frames: BeatFrames, bpm: F64) -> Bool {
  59.94 * F64(@sample_rate) <= bpm * F64(frames) <= 60.06 * F64(@sample_rate)
}

// A period is rounded down to whole ticks, so the shortest allowed one can be a shade too fast.
pub fn Config.bpm_at(self, period: Period) -> F64 {
  claim F64(@slowest_bpm) <= result <= F64(@fastest_bpm)
  claim if @allows(period) { @is_tempo_of(@beat_frames(period), result) } by {
    reported_tempo_is_true(self, period)
  }

  (F64(@ticks_per_minute()) / F64(period)).clamp(F64(@slowest_bpm), F64(@fastest_bpm))
}

type TicksPerMinute = Int where 6000 * ticks_per_hop <= it <= 6120 * ticks_per_hop

fn Config.ticks_per_minute(self) -> TicksPerMinute {
  60 * ticks_per_hop * @sample_rate / @hop_frames()
}
