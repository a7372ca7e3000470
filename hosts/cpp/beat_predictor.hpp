// The C++17 interface of the beat predictor. It wraps beats.h, which the library's build writes.
#pragma once

#include <cstddef>
#include <cstdint>
#include <stdexcept>
#include <variant>

// With hidden types, g++ warns about every class of the player's that has a Predictor in it.
#ifndef STET_HIDES_NOTHING
#define STET_HIDES_NOTHING
#endif
#include "beats.h"

namespace beats {

// beats.h describes the fields of these. Each position counts frames from the start of the song.
using Settings = beats_Settings;
using Found = beats_Found;
using Beat = beats_Beat;

enum class LossReason : std::uint8_t {
  no_rhythm = beats_LossReason_no_rhythm,
  silence = beats_LossReason_silence,
  seek = beats_LossReason_seek,
};

// Beats after `position` are void, and after a seek they all are.
struct Lost {
  std::int64_t position;
  LossReason reason;
};

using Event = std::variant<Found, Beat, Lost>;

inline Settings default_settings(std::int64_t sample_rate, std::int64_t channels) {
  return beats_Settings_new(sample_rate, channels);
}

// Follows one stream. Use it from one thread at a time. It doesn't allocate, except to throw.
class Predictor {
 public:
  static constexpr const char* hint_rule = "a hint must be a number from slowest_bpm to fastest_bpm";

  // Throws std::invalid_argument if a setting is out of range.
  explicit Predictor(const Settings& settings) {
    const beats_PredictorOrBadSetting made = beats_Predictor_new(&settings);
    if (made.kind != beats_PredictorOrBadSetting_ok) throw std::invalid_argument(rule(made.failed));
    handle_ = made.ok;
  }

  ~Predictor() { beats_drop_Predictor(&handle_); }
  Predictor(const Predictor&) = delete;
  Predictor& operator=(const Predictor&) = delete;

  // Takes `count` interleaved samples, whose full scale is -1 to 1, and calls `on_event` with each
  // Event that they lead to. Throws std::out_of_range if the stream would pass frame 2^62.
  template <class OnEvent>
  void push(const float* samples, std::size_t count, OnEvent&& on_event) {
    while (count > 0) {
      const beats_HeardOrBadPosition heard = beats_Predictor_listen(&handle_, {samples, count});
      if (heard.kind != beats_HeardOrBadPosition_ok) throw std::out_of_range(position_rule);
      samples += heard.ok.used;
      count -= static_cast<std::size_t>(heard.ok.used);
      if (heard.ok.event.is_some) on_event(to_event(heard.ok.event.value));
    }
  }

  // Changes the least warning of each beat that's announced from now on. Nothing starts over, and
  // the beats that were already announced stand. Throws std::invalid_argument, and changes nothing,
  // if it isn't from 0 to 2,000.
  void set_lead_ms(std::int64_t lead_ms) {
    const beats_NothingOrBadSetting set = beats_Predictor_set_lead_ms(&handle_, lead_ms);
    if (set.kind != beats_NothingOrBadSetting_ok) throw std::invalid_argument(rule(set.failed));
  }

  // Says what tempo to expect, to within 3%, in place of any earlier hint. The sound still decides.
  // A hint lasts until it's withdrawn, or until a seek. Throws std::invalid_argument, and changes
  // nothing, if it isn't an allowed tempo.
  void hint(double bpm) {
    if (beats_Predictor_hint(&handle_, bpm).kind != beats_NothingOrBadHint_ok) {
      throw std::invalid_argument(hint_rule);
    }
  }

  void withdraw_hint() { beats_Predictor_withdraw_hint(&handle_); }

  // Forgets all that was heard and any hint, and takes the next sample to begin the frame at
  // `position`. If there was a pulse, it calls `on_event` with its loss. Whether or not it does,
  // drop the beats that are waiting to be played. Throws std::out_of_range, and changes nothing, if
  // the position is negative or past 2^62.
  template <class OnEvent>
  void seek(std::int64_t position, OnEvent&& on_event) {
    const beats_EventOrNoneOrBadPosition moved = beats_Predictor_seek(&handle_, position);
    if (moved.kind != beats_EventOrNoneOrBadPosition_ok) throw std::out_of_range(position_rule);
    if (moved.ok.is_some) on_event(to_event(moved.ok.value));
  }

  // The frame that the next sample belongs to.
  std::int64_t position() const { return beats_Predictor_position(&handle_); }

 private:
  static constexpr const char* position_rule = "a position must be from 0 to 2^62";

  static const char* rule(beats_BadSetting setting) {
    switch (setting) {
      case beats_BadSetting_sample_rate: return "sample_rate must be from 8000 to 768000";
      case beats_BadSetting_channels: return "channels must be from 1 to 32";
      case beats_BadSetting_tempo_range: return "30 <= slowest_bpm <= fastest_bpm <= 300 must hold";
      case beats_BadSetting_lead: return "lead_ms must be from 0 to 2000";
      case beats_BadSetting_takeover: return "takeover_ms must be from 0 to 2^31 - 1";
      case beats_BadSetting_silence: return "silence_ms must be from 1 to 2^31 - 1";
      default: return "a setting is out of range";
    }
  }

  static Event to_event(const beats_Event& event) {
    if (event.kind == beats_Event_found) return event.found;
    if (event.kind == beats_Event_beat) return event.beat;
    return Lost{event.lost.position, static_cast<LossReason>(event.lost.reason)};
  }

  beats_Predictor handle_;
};

}  // namespace beats
