// Calls the built library as a player would.
#include <algorithm>
#include <cstdio>
#include <cstdlib>
#include <cstring>
#include <new>
#include <string>
#include <thread>

#include "beat_predictor.hpp"
#include "drums.hpp"
#include "readme_example.hpp"

#define EXPECT(condition)                                                  \
  do {                                                                     \
    if (!(condition)) {                                                    \
      std::fprintf(stderr, "tests.cpp:%d: %s\n", __LINE__, #condition);    \
      std::exit(1);                                                        \
    }                                                                      \
  } while (false)

// The library is proved not to allocate, but its wrapper isn't, so C++'s allocations are counted.
static thread_local std::size_t allocations = 0;

[[gnu::noinline]] void* operator new(std::size_t size) {
  allocations++;
  if (void* memory = std::malloc(size ? size : 1)) return memory;
  throw std::bad_alloc();
}

[[gnu::noinline]] void operator delete(void* memory) noexcept { std::free(memory); }
[[gnu::noinline]] void operator delete(void* memory, std::size_t) noexcept { std::free(memory); }

// Keeps what a predictor says.
struct Player {
  explicit Player(const beats::Settings& chosen) : settings(chosen), predictor(chosen) {}

  void operator()(const beats::Event& event) {
    if (auto* found = std::get_if<beats::Found>(&event)) finds.push_back(*found);
    if (auto* lost = std::get_if<beats::Lost>(&event)) losses.push_back(*lost);
    if (auto* beat = std::get_if<beats::Beat>(&event)) {
      const std::int64_t warning = beat->position - predictor.position();
      EXPECT(warning * 1000 >= settings.lead_ms * settings.sample_rate);
      EXPECT(warning * 1000 <= (settings.lead_ms + 41) * settings.sample_rate);
      EXPECT(settings.slowest_bpm <= beat->bpm && beat->bpm <= settings.fastest_bpm);
      EXPECT(0.12 <= beat->confidence && beat->confidence <= 1);
      positions.push_back(beat->position);
    }
  }

  void play(const std::vector<float>& samples, int times = 1, std::size_t block = 1023) {
    for (int time = 0; time < times; time++) {
      for (std::size_t at = 0; at < samples.size(); at += block) {
        predictor.push(&samples[at], std::min(block, samples.size() - at), *this);
      }
    }
  }

  void set_lead_ms(std::int64_t lead_ms) {
    predictor.set_lead_ms(lead_ms);
    settings.lead_ms = lead_ms;
  }

  // Expects each beat from the first that was announced until now, to within 10 ms.
  void expect_every_beat(std::int64_t frames_per_beat, std::int64_t start = 0) const {
    EXPECT(!positions.empty());
    std::int64_t wanted = start + (positions[0] - start + frames_per_beat / 2) / frames_per_beat * frames_per_beat;
    for (std::int64_t position : positions) {
      EXPECT(std::abs(position - wanted) <= settings.sample_rate / 100);
      wanted += frames_per_beat;
    }
    EXPECT(wanted > predictor.position());
  }

  beats::Settings settings;
  beats::Predictor predictor;
  std::vector<beats::Found> finds;
  std::vector<std::int64_t> positions;
  std::vector<beats::Lost> losses;
};

static const beats::Settings cd = beats::default_settings(44100, 2);
static const std::vector<float> cd_bar = drum_bar(44100, 2, 22050);

static void beats_land_at_every_sample_rate() {
  for (std::int64_t rate : {8000, 11025, 22050, 44100, 48000, 96000, 192000}) {
    const std::int64_t frames_per_beat = rate * 60 / 127;
    Player player(beats::default_settings(rate, 2));
    player.play(drum_bar(rate, 2, frames_per_beat), 8);
    EXPECT(player.finds.size() == 1 && std::abs(player.finds[0].bpm - 127) < 1);
    player.expect_every_beat(frames_per_beat);
  }
}

static void a_slow_kick_and_snare_are_followed_at_their_own_tempo() {
  const std::int64_t frames_per_beat = 44100 * 60 / 66;
  Player player(cd);
  player.play(drum_bar(44100, 2, frames_per_beat, /*hi_hat_level=*/0), 17);
  EXPECT(player.finds.size() == 1 && std::abs(player.finds[0].bpm - 66) < 1);
  EXPECT(player.finds[0].position <= 8 * frames_per_beat && player.losses.empty());
  player.expect_every_beat(frames_per_beat);
}

static void the_largest_settings_work_with_a_whole_bar_at_a_time() {
  beats::Settings settings = beats::default_settings(768000, 32);
  settings.slowest_bpm = 30;
  settings.fastest_bpm = 300;
  const std::vector<float> bar = drum_bar(768000, 32, 384000);
  Player player(settings);
  player.play(bar, 3, bar.size());
  player.expect_every_beat(384000);
}

static void an_hour_of_music_never_misses_a_beat() {
  Player player(cd);
  player.play(cd_bar, 1800);
  EXPECT(player.finds.size() == 1 && player.losses.empty() && player.positions.size() > 7190);
  player.expect_every_beat(22050);
}

static void silence_loses_the_pulse() {
  Player player(cd);
  player.play(cd_bar, 4);
  player.play(std::vector<float>(2 * 44100), 5);
  EXPECT(player.losses.size() == 1 && player.losses[0].reason == beats::LossReason::silence);
  EXPECT(player.positions.back() < 44100 * 19 / 2);
}

static void sound_without_a_rhythm_loses_the_pulse() {
  Player player(cd);
  player.play(cd_bar, 4);
  player.play(std::vector<float>(2 * 44100, 0.1f), 5);
  EXPECT(player.losses.size() == 1 && player.losses[0].reason == beats::LossReason::no_rhythm);
  EXPECT(8 * 44100 < player.losses[0].position && player.losses[0].position < 12 * 44100);
}

static void a_running_predictor_does_not_allocate() {
  const std::size_t at_start = allocations;
  const std::vector<float> silence(2 * 44100 * 2);
  beats::Predictor predictor(cd);
  const std::size_t before = allocations;
  EXPECT(before > at_start);  // The vector shows that they're being counted.

  int counts[std::variant_size_v<beats::Event>] = {};
  const auto count = [&](const beats::Event& event) { counts[event.index()]++; };
  for (int bar = 0; bar < 3; bar++) predictor.push(cd_bar.data(), cd_bar.size(), count);
  predictor.seek(0, count);
  predictor.hint(120);
  for (int bar = 0; bar < 3; bar++) predictor.push(cd_bar.data(), cd_bar.size(), count);
  predictor.withdraw_hint();
  predictor.set_lead_ms(300);
  predictor.push(silence.data(), silence.size(), count);
  EXPECT(allocations == before);

  const auto [finds, announced, losses] = counts;
  EXPECT(finds == 2 && announced > 8 && losses == 2);
}

static void a_seek_starts_again_from_its_position() {
  Player player(cd);
  player.play(cd_bar, 4);
  player.predictor.seek(7777, player);
  EXPECT(player.losses.size() == 1 && player.losses[0].reason == beats::LossReason::seek);
  EXPECT(player.predictor.position() == 7777);

  player.positions.clear();
  player.play(cd_bar, 4);
  EXPECT(player.finds.size() == 2);
  player.expect_every_beat(22050, 7777);
}

// Plays stereo samples that begin at `start` to the README's example, with the decoder `buffered`
// frames ahead of playback. Returns the frames at which the artwork pulsed.
static std::vector<std::int64_t> pulses_of(Artwork& artwork, const std::vector<float>& samples,
                                           std::int64_t start, std::int64_t buffered) {
  const std::int64_t block = 441, frames = samples.size() / 2;
  std::vector<std::int64_t> pulses;
  for (std::int64_t decoded = block; decoded <= frames; decoded += block) {
    artwork.on_decoded(&samples[2 * (decoded - block)], 2 * block);
    const std::int64_t playing = start + std::max<std::int64_t>(decoded - buffered, 0);
    if (artwork.pulse(playing) > 0) pulses.push_back(playing);
  }
  return pulses;
}

static std::vector<float> bars_and_silence(int bars, std::int64_t silent_frames) {
  std::vector<float> samples;
  for (int bar = 0; bar < bars; bar++) samples.insert(samples.end(), cd_bar.begin(), cd_bar.end());
  samples.resize(samples.size() + 2 * silent_frames);
  return samples;
}

static void the_example_pulses_again_when_a_song_is_rewound_from_its_end() {
  Artwork artwork;
  const std::vector<float> song = bars_and_silence(5, 2 * 44100);
  const std::vector<std::int64_t> first_time = pulses_of(artwork, song, 0, 44100);
  artwork.on_seek(0);
  EXPECT(first_time.size() > 10 && pulses_of(artwork, song, 0, 44100) == first_time);
}

// The seek comes before the pulse is found, while it's on, and after it's lost for either reason.
static void whenever_it_seeks_the_example_goes_on_as_a_new_one_would() {
  const std::vector<float> next = bars_and_silence(3, 0);
  for (float ending : {0.0f, 0.1f}) {
    for (std::int64_t seconds : {2, 5, 8, 10}) {
      std::vector<float> before = bars_and_silence(3, 0);
      before.resize(2 * 44100 * seconds, ending);
      for (std::int64_t buffered : {0, 44100, 3 * 44100}) {
        for (std::int64_t target : {0, 60 * 44100}) {
          Artwork used, fresh;
          pulses_of(used, before, 0, buffered);
          used.on_seek(target);
          fresh.on_seek(target);
          const std::vector<std::int64_t> wanted = pulses_of(fresh, next, target, 0);
          EXPECT(!wanted.empty() && pulses_of(used, next, target, 0) == wanted);
        }
      }
    }
  }
}

static void the_example_hands_the_tempo_back_after_seeks_within_a_song() {
  const std::vector<float> song = bars_and_silence(3, 0);
  Artwork artwork;
  artwork.on_seek_within_song(0);  // There's no tempo to hand back yet.
  EXPECT(pulses_of(artwork, song, 0, 0).at(0) >= 4 * 44100);

  artwork.on_seek_within_song(30 * 44100);
  artwork.on_seek_within_song(60 * 44100);
  EXPECT(pulses_of(artwork, song, 60 * 44100, 0).at(0) < 63 * 44100);
}

static void the_example_starts_the_next_song_with_its_own_hint() {
  const std::int64_t change = 6 * 44100, beat = 44100 * 60 / 140;
  const std::vector<float> bar = drum_bar(44100, 2, beat);
  std::vector<float> next;
  for (int i = 0; i < 4; i++) next.insert(next.end(), bar.begin(), bar.end());

  for (double tag : {140.0, 0.0, 999.0}) {
    Artwork artwork;
    artwork.hint(120);
    pulses_of(artwork, bars_and_silence(3, 0), 0, 44100);
    artwork.on_next_song(tag);
    EXPECT(artwork.pulse(change - 1) > 0);  // The old song's last beat was still waiting.

    const std::vector<std::int64_t> pulses = pulses_of(artwork, next, change, 0);
    EXPECT((pulses.at(0) < change + 6 * beat) == (tag == 140));
    for (std::int64_t pulse : pulses) EXPECT((pulse - change) % beat <= 44100 / 50);
  }
}

static std::vector<float> cd_clicks(std::int64_t bpm, std::int64_t seconds) {
  std::vector<float> samples(2 * 44100 * seconds);
  for (std::size_t at = 0; at < samples.size(); at += 2 * (44100 * 60 / bpm)) {
    samples[at] = samples[at + 1] = 0.5f;
  }
  return samples;
}

static void the_example_drops_the_last_hint_for_a_song_with_no_allowed_tag() {
  for (double tag : {0.0, 250.0}) {
    std::vector<float> first = cd_clicks(75, 20);
    first.resize(2 * 44100 * 23);
    Artwork artwork;
    artwork.hint(75);
    pulses_of(artwork, first, 0, 0);
    artwork.hint(tag);
    EXPECT(pulses_of(artwork, cd_clicks(150, 60), 23 * 44100, 0).size() >= 140);
  }
}

static void the_example_keeps_the_tag_when_a_half_time_intro_is_skipped() {
  for (auto [tag, intro_bpm] : {std::pair(150, 75), std::pair(0, 150)}) {
    Artwork artwork;
    artwork.hint(tag);
    pulses_of(artwork, cd_clicks(intro_bpm, 8), 0, 0);
    artwork.on_seek_within_song(2646000);
    EXPECT(pulses_of(artwork, cd_clicks(150, 60), 2646000, 0).size() >= 145);
  }
}

// Draws what a listener does, and compares the example with a new predictor that has the right hint.
static void whatever_came_before_the_example_hints_a_song_by_its_own_tag_or_tempo() {
  const double tags[] = {0, 75, 100, 150, 250, std::nan("")};
  const std::int64_t tempos[] = {75, 100, 150};
  std::mt19937 random(1);
  Artwork artwork;
  std::int64_t start = 0;
  double tag = 0, reported = 0;
  for (int step = 0; step < 300; step++) {
    const unsigned action = random() % 5;
    if (action < 3) {
      tag = tags[random() % std::size(tags)];
      reported = 0;
    }

    if (action == 0) {  // The next song comes after a sustained silence.
      pulses_of(artwork, bars_and_silence(0, 2 * 44100), start, 0);
      start += 2 * 44100;
      artwork.hint(tag);
    } else if (action == 1) {
      artwork.on_next_song(tag);
      artwork.pulse(beats_max_position);  // The old song's waiting beats aren't compared.
    } else if (action == 2) {
      artwork.on_seek(start = 0);
      artwork.hint(tag);
    } else {
      artwork.on_seek_within_song(start = random() % 1000000);
    }

    Player player(cd);
    player.predictor.seek(start, player);
    const double hint = 60 <= tag && tag <= 200 ? tag : reported;
    if (hint != 0) player.predictor.hint(hint);

    // One second is too short for any tempo to be reported.
    const std::int64_t seconds = random() % 4 == 0 ? 1 : 6;
    const std::vector<float> sound = cd_clicks(tempos[random() % std::size(tempos)], seconds);
    std::vector<std::int64_t> wanted;
    player.predictor.push(sound.data(), sound.size(), [&](const beats::Event& event) {
      if (auto* found = std::get_if<beats::Found>(&event)) reported = found->bpm;
      if (auto* beat = std::get_if<beats::Beat>(&event)) {
        reported = beat->bpm;
        if (beat->position <= start + seconds * 44100) wanted.push_back(beat->position);
      }
    });

    const std::vector<std::int64_t> pulses = pulses_of(artwork, sound, start, 0);
    EXPECT(pulses.size() == wanted.size());
    for (std::size_t at = 0; at < pulses.size(); at++) EXPECT(std::abs(pulses[at] - wanted[at]) < 441);
    start += seconds * 44100;
  }
}

static void the_example_keeps_pulsing_when_its_warning_changes() {
  const std::vector<float> song = bars_and_silence(3, 0);
  Artwork artwork;
  std::int64_t start = 0;
  pulses_of(artwork, song, start, 0);
  for (std::int64_t lead_ms : {300, 0}) {
    artwork.set_warning(lead_ms);
    start += 6 * 44100;
    EXPECT(pulses_of(artwork, song, start, 0).size() == 12);
  }
}

static void it_recovers_from_garbage() {
  std::mt19937 random(1);
  std::vector<float> garbage(2 * 44100 * 2);
  for (float& sample : garbage) {
    const std::uint32_t bits = random();
    std::memcpy(&sample, &bits, sizeof sample);
  }

  Player player(cd);
  player.play(cd_bar, 4);
  player.play(garbage);
  player.play(cd_bar, 10);
  player.positions.clear();
  player.play(cd_bar, 4);
  player.expect_every_beat(22050);
}

static void predictors_on_different_threads_agree() {
  Player first(cd), second(cd);
  std::thread thread([&] { first.play(cd_bar, 10); });
  second.play(cd_bar, 10);
  thread.join();
  EXPECT(!first.positions.empty() && first.positions == second.positions);
}

template <class Exception, class Action>
static std::string message_of(Action action) {
  try {
    action();
  } catch (const Exception& exception) {
    return exception.what();
  }
  return "nothing was thrown";
}

static std::string refusal_of(std::int64_t beats::Settings::*setting, std::int64_t value) {
  beats::Settings settings = cd;
  settings.*setting = value;
  return message_of<std::invalid_argument>([&] { Player player(settings); });
}

static void the_warning_can_change_while_a_song_plays() {
  Player player(cd);
  player.play(cd_bar, 4);
  for (std::int64_t lead_ms : {300, 0, 450}) {
    player.set_lead_ms(lead_ms);
    for (std::int64_t refused : {-1, 2001}) {
      EXPECT(message_of<std::invalid_argument>([&] { player.set_lead_ms(refused); }) ==
             "lead_ms must be from 0 to 2000");
    }
    player.play(cd_bar, 2);
  }
  EXPECT(player.finds.size() == 1 && player.losses.empty());
  player.expect_every_beat(22050);
}

static void mistakes_throw() {
  using beats::Settings;
  EXPECT(refusal_of(&Settings::sample_rate, 7999) == "sample_rate must be from 8000 to 768000");
  EXPECT(refusal_of(&Settings::channels, 0) == "channels must be from 1 to 32");
  EXPECT(refusal_of(&Settings::fastest_bpm, 59) == "30 <= slowest_bpm <= fastest_bpm <= 300 must hold");
  EXPECT(refusal_of(&Settings::lead_ms, -1) == "lead_ms must be from 0 to 2000");
  EXPECT(refusal_of(&Settings::lead_ms, 2001) == "lead_ms must be from 0 to 2000");
  EXPECT(refusal_of(&Settings::takeover_ms, -1) == "takeover_ms must be from 0 to 2^31 - 1");
  EXPECT(refusal_of(&Settings::silence_ms, 0) == "silence_ms must be from 1 to 2^31 - 1");

  const std::string range = "a position must be from 0 to 2^62";
  Player player(cd);
  for (double bpm : {0.0, 59.9, 200.1, std::nan(""), HUGE_VAL}) {
    EXPECT(message_of<std::invalid_argument>([&] { player.predictor.hint(bpm); }) ==
           "a hint must be a number from slowest_bpm to fastest_bpm");
  }

  EXPECT(message_of<std::out_of_range>([&] { player.predictor.seek(-1, player); }) == range);
  player.predictor.push(nullptr, 0, player);
  EXPECT(player.predictor.position() == 0);
  player.predictor.seek(beats_max_position, player);
  EXPECT(message_of<std::out_of_range>([&] { player.play(cd_bar); }) == range);
}

int main() {
  beats_land_at_every_sample_rate();
  a_slow_kick_and_snare_are_followed_at_their_own_tempo();
  the_largest_settings_work_with_a_whole_bar_at_a_time();
  an_hour_of_music_never_misses_a_beat();
  silence_loses_the_pulse();
  sound_without_a_rhythm_loses_the_pulse();
  a_running_predictor_does_not_allocate();
  the_warning_can_change_while_a_song_plays();
  a_seek_starts_again_from_its_position();
  whenever_it_seeks_the_example_goes_on_as_a_new_one_would();
  the_example_pulses_again_when_a_song_is_rewound_from_its_end();
  the_example_hands_the_tempo_back_after_seeks_within_a_song();
  the_example_starts_the_next_song_with_its_own_hint();
  whatever_came_before_the_example_hints_a_song_by_its_own_tag_or_tempo();
  the_example_drops_the_last_hint_for_a_song_with_no_allowed_tag();
  the_example_keeps_the_tag_when_a_half_time_intro_is_skipped();
  the_example_keeps_pulsing_when_its_warning_changes();
  it_recovers_from_garbage();
  predictors_on_different_threads_agree();
  mistakes_throw();
  std::puts("The C++ tests passed.");
}
