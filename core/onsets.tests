import ./music { Song, Wave, cd_rate, pulse_in_band, rate }
import ./settings { Settings }

fn onsets_in(samples: [F32], channels: Int = 1, sample_rate: Int = rate) -> List<Onset> {
  config = Config.new(Settings.new(sample_rate, channels))
  var onsets = Onsets.new(config), found = List<Onset>()
  for hop in samples.chunks(config.hop_samples()) {
    onsets.hear(hop)
    found.push(onsets.end_hop())
  }

  found
}

fn strengths(samples: [F32], channels: Int = 1, sample_rate: Int = rate) -> List<F64> {
  onsets_in(samples, channels, sample_rate).map(onset => onset.strength)
}

// The hit is in hop 20.
fn one_hit(letter: u8) -> List<F32> {
  var song = Song {}
  song.silence(0.2)
  song.hit(letter, 0.5)
  song.samples
}

test "each kind of hit is an onset when it starts, and not as it dies away" {
  found = strengths(one_hit(each('k', 's', 'h', 'n')))
  expect found[..20].all(strength => strength == 0.0)
  expect found[20] > 1.0
  expect found[23..].all(strength => strength == 0.0)
}

test "a held note has no onsets, however low it is" {
  var song = Song {}
  song.chord(2.0, [each(21.5, 27.5, 41.2, 50.5, 440.0, 3000.0)])
  expect strengths(song.samples)[5..].all(strength => strength == 0.0)
}

// From the lowest note that can be heard, up to where a hop holds a whole wave.
type LowPitchTenths = Int where 200 <= it <= 1000

test "no held note has onsets, whatever its wave" (wave: Wave, pitch: LowPitchTenths, delay: u8) {
  var song = Song {}
  song.delay(delay)
  song.hold(wave, F64(pitch) / 10.0, 1.0)
  expect strengths(song.samples)[10..100].all(strength => strength == 0.0)
}

test "a hi-hat is heard over a louder bass note" {
  var song = Song {}
  song.chord(0.7, [55.0])
  for at, sample in one_hit('h') { song.samples[at] += sample }
  expect strengths(song.samples)[20] > 0.3
}

test "a hit counts at once, or a hop late if it leaves the whole sound no louder" {
  alone = onsets_in(one_hit(each('k', 'h', 'c')))[20]
  expect alone.hit_strength == alone.strength

  var song = Song {}
  song.hold(:sine, 50.0, 0.7)
  for at, sample in one_hit('h') { song.samples[at] += sample }
  found = onsets_in(song.samples)
  expect found[20].strength > 0.2 and found[20].hit_strength == 0.0
  expect found[21].hit_strength == found[20].strength
}

test "the click of a note that's cut off is no hit, wherever it falls in a hop" {
  var song = Song {}
  song.delay(each(0..80))
  song.hold(:sine, 110.0, 0.22)
  song.hiss(0.2, each(0.0, 0.01))
  found = onsets_in(song.samples)[10..]
  expect found.sum(onset => onset.strength) > 0.2
  expect found.all(onset => onset.hit_strength < 0.1)
}

test "each band hears a note that the others can't, and a lower one counts for more" {
  heard =
    List.filled_by(band_count, band => strengths(pulse_in_band(band, 1), 1, cd_rate)[50..].sum())
  expect heard.all(strength => strength > 0.25)
  expect every band in 1..band_count { heard[band] < heard[band - 1] }
}

test "hits that are a tenth of a second apart are each an onset" {
  var song = Song {}
  for _ in 0..10 { song.hit('c', 0.1) }
  found = strengths(song.samples)
  expect every hop in 0..100 { (found[hop] > 1.0) == (hop % 10 == 0) }
}

test "a quiet hit is faint just after a loud one, and clear once that's long past" {
  (seconds, is_clear) = each((0.5, false), (15.0, true))
  var song = Song {}
  song.hit('c', seconds)
  found = strengths(song.samples + one_hit('c').map(sample => sample / 100.0))
  expect (found.last_items(50)[0] > 1.0) == is_clear
}

test "the filters come to rest in a silence, and don't ring on in numbers that are slow" {
  var onsets = Onsets.new(Config.new(Settings.new(rate, 2)))
  onsets.hear([0.5, -0.5])
  for _ in 0..20 {
    onsets.hear(List.filled(160, F32(0.0)))
    _ = onsets.end_hop()
  }

  expect onsets.states.all(states => states.all(state => state == CrossoverState {}))
}

test "a hop ends with a slice, even if its samples don't divide evenly" {
  config = Config.new(Settings.new(each(8100, 11_025, 44_100), each(1, 2, 3)))
  var onsets = Onsets.new(config)
  onsets.hear(List.filled(config.hop_samples(), F32(0.5)))
  expect onsets.slice_fill == 0
  expect onsets.bands[0].meter.slice_powers.count(power => power > 0.0) == slices_per_hop
}

test "volume makes no difference" {
  loud = one_hit('s')
  expect strengths(loud.map(sample => sample / 100.0))[20].is_near(strengths(loud)[20], 0.001)
}

test "channels that are out of phase don't cancel" {
  mono = one_hit('k')
  var stereo = List<F32>()
  for sample in mono { stereo.extend([sample, -sample]) }
  expect strengths(stereo, 2)[20].is_near(strengths(mono)[20], 0.001)
}

test "a sample that isn't a number is heard as silence" {
  var damaged = one_hit('s')
  damaged[100] = each(F32.nan(), F32.infinity(), -F32.infinity())
  expect strengths(damaged) == strengths(one_hit('s'))
}

test "a sample that's absurdly loud doesn't drown out what follows" {
  var damaged = one_hit('s')
  damaged[100] = each(F32(1e38), F32(-1e38))
  expect strengths(damaged)[20] > 1.0
}
