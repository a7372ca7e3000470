// A drum loop for the demo and the tests, which stands in for a decoder.
#pragma once

#include <cmath>
#include <cstdint>
#include <random>
#include <vector>

// Returns one bar of kick, snare, kick, snare, with a hi-hat after each, as interleaved samples.
inline std::vector<float> drum_bar(std::int64_t sample_rate, std::int64_t channels,
                                   std::int64_t frames_per_beat, double hi_hat_level = 0.05) {
  const double tau = 2 * std::acos(-1.0);
  const double half_beat = 0.5 * frames_per_beat / sample_rate;
  std::minstd_rand random(1);
  std::vector<float> samples;
  for (std::int64_t frame = 0; frame < 4 * frames_per_beat; frame++) {
    const double t = static_cast<double>(frame % frames_per_beat) / sample_rate;
    const double noise = 2.0 * random() / std::minstd_rand::max() - 1;
    const bool is_kick = frame / frames_per_beat % 2 == 0;
    double sample = is_kick ? 0.7 * std::sin(tau * 60 * t) * std::exp(-20 * t)
                            : (0.4 * noise + 0.3 * std::sin(tau * 190 * t)) * std::exp(-30 * t);
    if (t >= half_beat) sample += hi_hat_level * noise * std::exp(-60 * (t - half_beat));
    samples.insert(samples.end(), channels, static_cast<float>(sample));
  }
  return samples;
}
