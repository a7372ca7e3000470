import ./music { Song, rate }
import ./settings { Settings }

fn strengths(samples: [F32], channels: Int = 1) -> List<F64> {
  config = Config.new(Settings.new(rate, channels))
  var onsets = Onsets.new(config), found = List<F64>()
  for hop in samples.chunks(config.hop_samples()) {
    onsets.hear(hop)
    found.push(onsets.end_hop())
  }

  found
}

// The hit is in hop 20.
fn one_hit(letter: u8) -> List<F32> {
  var song = Song {}
  song.silence(0.2)
  song.hit(letter, 0.5)
  song.samples
}

test "each kind of hit is an onset when it starts, and not as it dies away" {
  found = strengths(one_hit(each('k', 's', 'h', 'n')))
  expect found[..20].all(strength => strength == 0.0)
  expect found[20] > 1.0
  expect found[23..].all(strength => strength == 0.0)
}

test "a held note has no onsets, however low it is" {
  var song = Song {}
  song.chord(2.0, [each(21.5, 27.5, 41.2, 50.5, 440.0, 3000.0)])
  expect strengths(song.samples)[5..].all(strength => strength == 0.0)
}

test "a hi-hat is heard over a louder bass note" {
  var song = Song {}
  song.chord(0.7, [55.0])
  for at, sample in one_hit('h') { song.samples[at] += sample }
  expect strengths(song.samples)[20] > 0.3
}

test "volume makes no difference" {
  loud = one_hit('s')
  expect strengths(loud.map(sample => sample / 100.0))[20].is_near(strengths(loud)[20], 0.001)
}

test "channels that are out of phase don't cancel" {
  mono = one_hit('k')
  var stereo = List<F32>()
  for sample in mono { stereo.extend([sample, -sample]) }
  expect strengths(stereo, 2)[20].is_near(strengths(mono)[20], 0.001)
}

test "a sample that isn't a number is heard as silence" {
  var damaged = one_hit('s')
  damaged[100] = each(F32.nan(), F32.infinity(), -F32.infinity())
  expect strengths(damaged) == strengths(one_hit('s'))
}

test "a sample that's absurdly loud doesn't drown out what follows" {
  var damaged = one_hit('s')
  damaged[100] = each(F32(1e38), F32(-1e38))
  expect strengths(damaged)[20] > 1.0
}
