// A stand-in for the player, which prints what the predictor says.
//
//   demo                      plays a drum loop, with a seek and a silence
//   demo RATE CHANNELS [BPM]  reads raw 32-bit float samples from standard input, with BPM as a hint
#include <charconv>
#include <cstdio>
#include <cstring>
#include <exception>
#include <optional>

#include "beat_predictor.hpp"
#include "drums.hpp"

class Player {
 public:
  Player(std::int64_t sample_rate, std::int64_t channels)
      : sample_rate_(sample_rate), predictor_(beats::default_settings(sample_rate, channels)) {}

  void play(const float* samples, std::size_t count) { predictor_.push(samples, count, *this); }

  void hint(double bpm) { predictor_.hint(bpm); }

  // A real player would also drop all the beats that it has queued, even if no Lost comes.
  void seek(std::int64_t frame) { predictor_.seek(frame, *this); }

  void operator()(const beats::Event& event) {
    std::printf("%7.2f s  ", seconds(predictor_.position()));
    std::visit([this](const auto& what) { show(what); }, event);
  }

 private:
  double seconds(std::int64_t frame) const { return static_cast<double>(frame) / sample_rate_; }

  void show(const beats::Found& found) const { std::printf("found the pulse, %.0f BPM\n", found.bpm); }

  // A real player would start an animation that peaks when playback reaches the beat's position.
  void show(const beats::Beat& beat) const {
    std::printf("beat at %.3f s, confidence %.2f\n", seconds(beat.position), beat.confidence);
  }

  // A real player would drop the beats that it has queued, and let the artwork settle.
  void show(const beats::Lost& lost) const {
    switch (lost.reason) {
      case beats::LossReason::no_rhythm: std::puts("lost the pulse: no rhythm"); break;
      case beats::LossReason::silence: std::puts("lost the pulse: silence"); break;
      case beats::LossReason::seek: std::puts("lost the pulse: seek"); break;
    }
  }

  std::int64_t sample_rate_;
  beats::Predictor predictor_;
};

static void play_drum_loop() {
  const std::int64_t rate = 44100, channels = 2;
  const std::vector<float> bar = drum_bar(rate, channels, rate / 2);
  const std::vector<float> silence(2 * rate * channels);

  Player player(rate, channels);
  for (int i = 0; i < 3; i++) player.play(bar.data(), bar.size());
  player.seek(60 * rate);
  for (int i = 0; i < 3; i++) player.play(bar.data(), bar.size());
  player.play(silence.data(), silence.size());
}

static void play_standard_input(std::int64_t sample_rate, std::int64_t channels,
                                std::optional<double> hint) {
  Player player(sample_rate, channels);
  if (hint) player.hint(*hint);
  float block[2048];
  while (const std::size_t count = std::fread(block, sizeof(float), std::size(block), stdin)) {
    player.play(block, count);
    std::fflush(stdout);
  }
  if (std::ferror(stdin)) throw std::runtime_error("can't read standard input");
}

template <class Number>
static Number parse(const char* text, const char* rule) {
  Number number = 0;
  const char* end = text + std::strlen(text);
  const std::from_chars_result parsed = std::from_chars(text, end, number);
  if (parsed.ec != std::errc() || parsed.ptr != end) throw std::invalid_argument(rule);
  return number;
}

int main(int argc, char** argv) try {
  if (argc == 1) {
    play_drum_loop();
  } else if (argc == 3 || argc == 4) {
    const char* whole = "RATE and CHANNELS must be whole numbers";
    std::optional<double> hint;
    if (argc == 4) hint = parse<double>(argv[3], beats::Predictor::hint_rule);
    play_standard_input(parse<std::int64_t>(argv[1], whole), parse<std::int64_t>(argv[2], whole), hint);
  } else {
    std::fputs("usage: demo [RATE CHANNELS [BPM] < samples.f32]\n", stderr);
    return 2;
  }
  return 0;
} catch (const std::exception& exception) {
  std::fprintf(stderr, "demo: %s\n", exception.what());
  return 1;
}
