// Measures how suddenly the energy rises in four frequency bands, once in each hop.

import math { pi }
import ./settings { Channels, Config, max_channels }

// The bands are roughly a kick drum, a snare's body, most notes' attacks, and cymbals.
const band_count = 4
const crossovers_hz = [150.0, 700.0, 2800.0]

// Low sounds count for more, since cymbals often play between the beats.
const band_weights = [1.0, 0.8, 0.6, 0.4]

// A band has to pass its highest level in this many hops, so that the ripple of a held bass note,
// or the throb of a held chord, isn't a rise. Any more would mask the sixteenths of a fast song.
const recent_hops = 5

// A level is measured over two hops, since one is too little of a low note's wave. Even so, a
// bright low note is louder wherever those happen to hold two of its wave's edges. So the highest
// level is looked for after each slice of a hop, in a span that's a slice longer. However a note's
// waves fall, one of those spans has held all that the latest two hops do.
const slices_per_hop = 8
const level_slices = 2 * slices_per_hop

// A rise is a ratio of levels, so that volume doesn't matter. These shares of the band's own peak
// and of the whole sound's are added to both levels, or a whisper after nothing would be huge.
const own_floor = 0.3
const shared_floor = 0.05

const peak_decay = 0.997  // for each hop, which halves a peak in about 2 seconds
const least_rise = 0.05   // Anything less is a swell or a flutter.
const inaudible = 1e-9

// A sound has stopped if its last half hop has less than this share of the level that it had.
const stopped_share = 0.1

// What was heard in one hop. A strength is 0 for steady sound, and about 3 for a loud hit in every
// band.
pub data Onset {
  strength: F64,
  // The same, but without the click of a note that's cut off. An onset that leaves the whole sound
  // no louder could be one, so here it comes a hop late, and only if the sound has gone on.
  hit_strength: F64,
  // The power that it added to the bands that rose. Unlike a strength, it grows with the volume.
  power: F64,
}

// A two-pole Butterworth filter in state-variable form, which is stable at any sample rate.
type Crossover { gain: F64, scale: F64 }
type CrossoverState { band: F64 = 0.0, low: F64 = 0.0 }

const damping = 2.0.sqrt()

fn Crossover.new(hz: F64, sample_rate: Int) -> Crossover {
  gain = (pi * hz / F64(sample_rate)).tan()
  Crossover { gain, scale: 1.0 / (1.0 + gain * (gain + damping)) }
}

// Returns the parts of the input that are below and above the crossover.
fn Crossover.split(self, edit state: CrossoverState, input: F64) -> (F64, F64) {
  high = (input - (@gain + damping) * state.band - state.low) * @scale
  band = @gain * high + state.band
  low = @gain * band + state.low
  state = CrossoverState { band: band + @gain * high, low: low + @gain * band }
  (low, high)
}

// Keeps a sound's latest powers, newest first. A power is a mean square, and a level is its root.
type Meter {
  slice_powers: [F64; level_slices + 1] = [0.0; level_slices + 1],
  highest_in_hop: F64 = 0.0,
  recent_highest: [F64; recent_hops] = [0.0; recent_hops],
}

fn Meter.add_slice(edit self, power: F64) {
  for age in reverse 1..=level_slices { @slice_powers[age] = @slice_powers[age - 1] }
  @slice_powers[0] = power
  @highest_in_hop = max(@highest_in_hop, @power(level_slices + 1))
}

// Returns the power of the latest slices.
fn Meter.power(self, slices: Size) -> F64 {
  require slices <= level_slices + 1

  @slice_powers[..slices].sum() / F64(slices)
}

// Ends the hop, and returns the highest level in the hops before it, and its own level.
fn Meter.end_hop(edit self) -> (F64, F64) {
  var highest = 0.0
  for earlier in @recent_highest { highest = max(highest, earlier) }
  for age in reverse 1..recent_hops { @recent_highest[age] = @recent_highest[age - 1] }
  @recent_highest[0] = replace(edit @highest_in_hop, 0.0)
  (highest.sqrt(), @power(level_slices).sqrt())
}

type Band { meter: Meter = Meter {}, peak: F64 = inaudible }

// Ends the hop, and returns how much of a rise its level is, and the power that the rise added.
fn Band.rise(edit self, overall_peak: F64) -> (F64, F64) {
  (before, level) = @meter.end_hop()
  @peak = follow_peak(@peak, level)

  floor = own_floor * @peak + shared_floor * overall_peak
  rise = ((level + floor) / (before + floor)).ln() - least_rise
  if rise > 0.0 { (rise, level * level - before * before) } else { (0.0, 0.0) }
}

fn follow_peak(peak: F64, level: F64) -> F64 { max(max(peak * peak_decay, level), inaudible) }

// Each channel is filtered by itself, because mixing them first could cancel a sound out.
pub type Onsets {
  channels: Channels,
  hop_samples: Size,
  crossovers: [Crossover; band_count - 1],
  states: [[CrossoverState; band_count - 1]; max_channels],
  next_channel: Int = 0,
  // A slice needn't be whole samples, so this counts in parts, of which a slice has `hop_samples`.
  slice_fill: Size = 0,
  energies: [F64; band_count] = [0.0; band_count],
  bands: [Band; band_count] = [Band {}; band_count],
  whole: Meter = Meter {},
  peak: F64 = inaudible,
  // The strength of the last hop's onset, if that could be the end of a note.
  doubted: F64 = 0.0,
} where 0 <= next_channel < channels and slice_fill < hop_samples and hop_samples >= slices_per_hop

pub fn Onsets.new(config: Config) -> Onsets {
  [low, middle, high] = crossovers_hz
  rate = config.sample_rate
  Onsets {
    channels: config.channels,
    hop_samples: config.hop_samples(),
    crossovers: [Crossover.new(low, rate), Crossover.new(middle, rate), Crossover.new(high, rate)],
    states: [[CrossoverState {}; band_count - 1]; max_channels],
  }
}

// Adds interleaved samples to the current hop. They can end in the middle of a frame.
pub fn Onsets.hear(edit self, samples: [F32]) {
  for sample in samples {
    var rest = as_heard(sample)
    for band in 0..band_count - 1 {
      (low, high) = @crossovers[band].split(edit @states[@next_channel][band], rest)
      @energies[band] += low * low
      rest = high
    }

    @energies[band_count - 1] += rest * rest
    @next_channel = if @next_channel + 1 < @channels { @next_channel + 1 } else { 0 }

    fill = @slice_fill + slices_per_hop
    is_full = fill >= @hop_samples
    @slice_fill = if is_full { fill - @hop_samples } else { fill }
    if is_full { @end_slice() }
  }
}

fn Onsets.end_slice(edit self) {
  slice_samples = F64(@hop_samples) / F64(slices_per_hop)
  for band in 0..band_count {
    @bands[band].meter.add_slice(@energies[band] / slice_samples)
  }

  @whole.add_slice(@energies.sum() / slice_samples)
  @energies = [0.0; band_count]
}

// A damaged stream can decode to anything. A NaN or an infinity would stay in the filters for good,
// so it's heard as silence. A huge sample would raise the peaks for minutes, so it's clipped, as
// playback would clip it, but with room for a decoder's overshoot.
fn as_heard(sample: F32) -> F64 {
  if sample.is_finite() { F64(sample).clamp(-4.0, 4.0) } else { 0.0 }
}

// Ends the hop, and returns its onset.
pub fn Onsets.end_hop(edit self) -> Onset {
  (before, level) = @whole.end_hop()
  @peak = follow_peak(@peak, level)

  var strength = 0.0, power = 0.0
  for band in 0..band_count {
    (rise, added) = @bands[band].rise(@peak)
    strength += band_weights[band] * rise
    power += added
  }

  @settle_filters()

  has_stopped = @whole.power(slices_per_hop / 2).sqrt() < stopped_share * before
  cleared = if has_stopped { 0.0 } else { @doubted }
  is_louder = level > (1.0 + least_rise) * before
  @doubted = if is_louder { 0.0 } else { strength }
  Onset { strength, hit_strength: if is_louder { max(strength, cleared) } else { cleared }, power }
}

// A filter that's left to ring down reaches subnormal numbers, which are very slow to compute with.
fn Onsets.settle_filters(edit self) {
  for channel in 0..@channels {
    for edit state in @states[channel] {
      if state.band.abs() + state.low.abs() < inaudible { state = CrossoverState {} }
    }
  }
}
