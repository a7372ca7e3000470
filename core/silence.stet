// Notices when every channel has been silent for long enough.

import ./settings { Config }

// Anything below -60 dB is silent, and so is a sample that isn't a finite number.
spec fn is_silent(sample: F32) -> Bool { -0.001 < sample < 0.001 or not sample.is_finite() }

fn is_audible(sample: F32) -> Bool {
  claim result == not is_silent(sample)

  sample.is_finite() and sample.abs() >= 0.001
}

pub type Silence {
  // How many silent samples in a row make a sustained silence.
  pub readonly needed: Size,
  // How many the stream ends with, counting no further than `needed`.
  run: Size = 0,
  // Whether every sample so far has been silent.
  pub readonly is_unbroken: Bool = true,
  pub readonly heard: ProofOnly<List<F32>> = proof_only([]),
}
  claim @run <= @needed and ends_in_silence(@heard, @run)
  claim if @run < min(@needed, @heard.size) { not is_silent(@heard[@heard.size - 1 - @run]) }
  claim @is_unbroken == ends_in_silence(@heard, @heard.size)

// Whether the last `count` samples are all silent.
pub spec fn ends_in_silence(samples: [F32], count: Int) -> Bool {
  0 <= count <= samples.size
    and every at in samples.size - count..samples.size { is_silent(samples[at]) }
}

pub fn Silence.new(config: Config) -> Silence { Silence { needed: config.silence_samples() } }

pub fn Silence.hear(edit self, samples: [F32]) {
  claim identical(@heard, old @heard + samples) and @needed == old @needed

  last_sound = samples.find_last_where(is_audible)
  if last_sound is not none { @is_unbroken = false }
  run = match last_sound {
    some(at) => samples.size - 1 - at
    none => @run + samples.size
  }

  @run = min(run, @needed)
  @heard = proof_only(@heard + samples)
}

pub fn Silence.is_sustained(self) -> Bool {
  claim result == ends_in_silence(@heard, @needed)

  @run == @needed
}
