// An even pulse is found at its own tempo, and has no beats between its hits.

import /beats { Predictor }
import /core/music { Song, Wave, clicks, frames, metronome, rate, rock }
import /core/settings { Bpm, LeadMs, Settings }
import ./helpers/events {
  beats_after, beats_in, expect_beats_on_hits, expect_followed, expect_none_between, first_beat_at,
  notices_in, standing_beats, without_dropped_beat,
}
import ./helpers/player {
  Arrival, HintError, Player, ShortTakeover, any_tempo, arrive_by, events_in, hint_for, mono,
}
import ./helpers/songs {
  ModerateBpm, Percent, Pitch, Ratio, SlowBpm, Sound, clicks_at, pulse_of, song_of, spaced,
}

type HeldPercent = Int where 5 <= it <= 85
type BriskBpm = Int where 90 <= it <= 195
type AskedLead = Int where 0 <= it <= 6000

// A change of tempo, in tenths of a percent.
type Nudge = Int where -80 <= it <= 80

// Returns beats of a note that's held for this share of each, and then cut off.
fn held_notes(wave: Wave, pitch_hz: F64, bpm: Bpm, percent: Percent, count: Size = 16) -> Song {
  var note = Song {}, song = Song {}
  note.hold(wave, pitch_hz, 0.6 * F64(percent) / F64(bpm))
  note.samples.grow_to(frames(60.0 / F64(bpm)), 0.0)
  for _ in 0..count {
    song.beats.push(song.samples.size)
    song.samples.extend(note.samples)
  }

  song
}

// Returns clicks whose gap changes at frame 120,000. Its beats are the clicks from there on.
fn clicks_that_change(old_gap: Size, gap: Size) -> Song {
  var song = clicks_at(spaced(120_000, gap, 320_001), 320_001)
  song.add_clicks(spaced(0, old_gap, 120_000))
  song
}

fn expect_even_pulse_followed(sound: Sound, bpm: Bpm, arrival: Arrival, settings: Settings) {
  var played = Song {}
  for beat in 0..max(16, bpm / 5) { played.play_beat(sound.pattern, beat, F64(bpm)) }
  (events, song) = arrive_by(arrival, played, settings)

  // Past 195 BPM, half speed may take the lead from the first guess, and then needs its own second.
  seconds = if bpm > 195 { 4.6 } else { 3.51 }
  [:found(found)] = notices_in(events) else panic("wrong notices")
  expect found.position <= if bpm >= 90 { song.beats[0] + frames(seconds) } else { song.beats[8] }
  expect_beats_on_hits(events, without_dropped_beat(song, events, settings), bpm)
}

fn expect_no_beats_between(old_bpm: Bpm, bpm: F64, rest: Percent, takeover_ms: Int) {
  var song = song_of(metronome, F64(old_bpm), 7.0)
  gap = frames(60.0 / bpm)
  song.samples.grow_by(gap * rest / 100, 0.0)
  change = song.beats.size
  for beat in 0..18 { song.play_beat(clicks, beat, bpm) }

  settings = Settings { ..mono, slowest_bpm: 40, fastest_bpm: 300, takeover_ms, silence_ms: 4000 }
  events = events_in(song, settings)
  expect events.first() is some(:found(_))

  // A beat may be put off by 20 ms, and a hit is only timed to 10 ms.
  for beat in beats_in(beats_after(events, song.beats[change + 8])) {
    past_hit = (beat.position - song.beats[change]) % gap
    expect min(past_hit, gap - past_hit) <= gap / 4 + frames(0.03)
  }
}

// --- From the start, a seek or a silence ---

test "any even pulse at an allowed tempo has a beat on each hit, and none between" (
  sound: Sound,
  bpm: Bpm,
  slowest_bpm: Bpm,
  fastest_bpm: Bpm,
  takeover_ms: u16,
  arrival: Arrival,
) {
  set_time_limit(120s)

  // The gaps of the slowest tempos would be sustained silences by default.
  settings = Settings {
    ..mono,
    slowest_bpm: min(slowest_bpm, bpm),
    fastest_bpm: max(fastest_bpm, bpm),
    takeover_ms,
    silence_ms: 2100,
  }

  expect_even_pulse_followed(sound, bpm, arrival, settings)
}

test "the sound that a seek lands in isn't taken for a hit of a faster pulse" {
  settings = Settings { ..mono, slowest_bpm: 40 }
  expect_even_pulse_followed(:piano, each(45, 60), :seek(each(25, 33, 50, 67)), settings)
}

test "very fast clicks are found at their own tempo, if that's allowed" {
  song = song_of(clicks, 240.0, 20.0)
  events = events_in(song, Settings { ..mono, fastest_bpm: 240 })
  expect expect_followed(events, song, 240.0) <= frames(3.5)
}

test "soft notes at just the fastest allowed tempo are found at it" {
  settings = Settings {
    ..mono,
    slowest_bpm: 30,
    fastest_bpm: 294,
    takeover_ms: 0,
    silence_ms: 2100,
  }

  expect_even_pulse_followed(:piano, 294, :silence, settings)
}

test "at just the fastest tempo, a first beat that's put off costs no more than one other" {
  settings = Settings { ..mono, slowest_bpm: 30, fastest_bpm: 255 }
  expect_even_pulse_followed(:piano, 255, :rest(25), settings)
}

test "a fast pulse is found in time even if half speed takes the lead late" {
  settings = Settings { ..mono, slowest_bpm: 30, fastest_bpm: 300 }
  expect_even_pulse_followed(:click, 203, :rest(2), settings)
}

test "a note that's repeated after a rest of 70 ms is found in time" {
  song = held_notes(:sine, 440.0, 120, 86, count: 60)
  expect expect_followed(events_in(song), song, 120.0) <= frames(3.5)
}

test "brisk repeats of one pitch are found in time, if they rest for 80 ms" (
  wave: Wave,
  pitch: Pitch,
  bpm: BriskBpm,
) {
  set_time_limit(120s)
  song = held_notes(wave, F64(pitch), bpm, 100 - (2 * bpm).ceil_div(15))
  expect notices_in(events_in(song)) is [:found(found)]
    and found.bpm.is_near(F64(bpm), 0.04 * F64(bpm))
    and found.position <= frames(3.5)
}

test "slow, low beeps have no beats between them" {
  song = held_notes(:sine, 110.0, 60, 22)
  expect expect_followed(events_in(song), song, 60.0) <= song.beats[8]
}

test "slow notes have a beat on each and none between, whatever their wave, pitch and length" (
  wave: Wave,
  pitch: Pitch,
  bpm: SlowBpm,
  percent: HeldPercent,
) {
  set_time_limit(120s)
  song = held_notes(wave, F64(pitch), bpm, percent)
  expect expect_followed(events_in(song), song, F64(bpm)) <= song.beats[8]
}

// --- With any warning or hint ---

test "an even pulse has a beat on each hit, however much warning is asked for" {
  bpm = each(66, 143)
  song = song_of(metronome, F64(bpm), 16.0)
  events = events_in(song, Settings { ..mono, lead_ms: each(0, 500, 2000) })
  expect notices_in(events) is [:found(_)]
  expect_beats_on_hits(events, song, bpm)
}

test "a warning of 2 s has beats only on the hits, and a longer one is refused" {
  song = song_of(clicks, 120.0, 60.0)
  _ = expect_followed(events_in(song, Settings { ..mono, lead_ms: 2000 }), song, 120.0)
  expect Predictor.new(Settings { ..mono, lead_ms: each(2001, 5000) }) fails :lead
}

test "no warning that's accepted puts beats between the hits of a pulse that speeds up" (
  lead_ms: AskedLead,
  first_bpm: ModerateBpm,
) {
  set_time_limit(120s)
  var player = Player.new(Settings { ..mono, lead_ms }) catch :lead { return }
  var song = Song {}
  while song.samples.size < frames(20.0) {
    song.play_beat(clicks, 0, F64(first_bpm) + F64(song.samples.size) / F64(rate))
  }

  beats = beats_in(player.play(song))
  expect beats.size > 10
  expect_none_between(beats, song.beats)
}

test "whatever the hint, an even pulse has no beats between its hits, and isn't found much later" (
  sound: Sound,
  bpm: Bpm,
  ratio: Ratio,
  is_slower: Bool,
  error: HintError,
  arrival: Arrival,
) {
  set_time_limit(120s)
  times = if is_slower { 1.0 / ratio.times } else { ratio.times }
  hint = hint_for(times * F64(bpm), error, any_tempo)
  played = pulse_of(sound, bpm)
  (events, song) = arrive_by(arrival, played, any_tempo, hint)
  expect_none_between(beats_in(events), song.beats)

  // A hint of about half the pulse's tempo is borne out.
  if hint.is_near(F64(bpm) / 2.0, 0.05 * F64(bpm)) { return }
  some(:found(unhinted)) = arrive_by(arrival, played, any_tempo).0.first() else panic("not found")
  expect notices_in(events) is [:found(found)]
    and found.bpm.is_near(F64(bpm), 0.04 * F64(bpm))
    and found.position <= unhinted.position + frames(1.0)
}

// --- After other music ---

test "the old tempo's beats stop between even hits while their tempo waits to take over" {
  var song = song_of(rock, 100.0, 8.0)
  change = song.beats.size
  song.play(clicks, 150.0, 24.0)
  events = events_in(song, Settings { ..mono, takeover_ms: 10_000 })
  expect first_beat_at(150.0, events) > song.beats[change] + frames(10.0)
  expect_beats_on_hits(beats_after(events, song.beats[change + 8]), song, 150)
}

test "whatever came before, an even pulse has no beats between its hits from the ninth on" (
  old_bpm: ModerateBpm,
  ratio: Ratio,
  rest: Percent,
  takeover_ms: u16,
) {
  set_time_limit(120s)
  expect_no_beats_between(old_bpm, min(F64(old_bpm) * ratio.times, 300.0), rest, takeover_ms)
}

test "beats stop if even hits move away from them" {
  expect_no_beats_between(60, each(180.0, 240.0), 50, 3000)
}

test "with a long warning, no beat stands between the clicks after a small change of tempo" {
  (lead_ms, old_gap, gap) = each((2000, 2500, 2400), (1200, 2500, 2400), (2000, 3000, 3120))
  song = clicks_that_change(old_gap, gap)
  beats = standing_beats(events_in(song, Settings { ..mono, lead_ms }))
  expect_none_between(beats, song.beats[6..])

  bpm = 60.0 * F64(rate) / F64(gap)
  expect beats.any(beat => 120_000 < beat.position <= 200_000 and beat.bpm.is_near(bpm, 1.0))
  expect beats.count(beat => beat.position > 200_000) >= 120_000 / gap
}

test "with a short warning, a small change of tempo doesn't lose the pulse" {
  (old_gap, gap) = each((2500, 2400), (3000, 3120))
  expect notices_in(events_in(clicks_that_change(old_gap, gap))) is [:found(_)]
}

// This goes by when the hits were really played.
test "whatever the warning, no beat stands between even hits from the seventh on" (
  sound: Sound,
  bpm: Bpm,
  nudge: Nudge,
  rest: Percent,
  lead_ms: LeadMs,
  later_ms: LeadMs?,
  takeover_ms: ShortTakeover,
) {
  set_time_limit(240s)
  old_bpm = (F64(bpm) * (1.0 + F64(nudge) / 1000.0)).clamp(30.0, 300.0)
  var song = Song {}
  for beat in 0..max(12, bpm / 8) { song.play_beat(sound.pattern, beat, old_bpm) }
  song.silence(0.6 * F64(rest) / F64(bpm))
  change = song.beats.size
  for beat in 0..max(12, bpm / 6) { song.play_beat(sound.pattern, beat, F64(bpm)) }

  // The warning may change just before the seventh hit, when beats have been announced past it.
  settings = Settings { ..any_tempo, lead_ms, takeover_ms, silence_ms: 4100 }
  events =
    events_in(song, settings, changes: [(song.beats[change + 5], :lead(later_ms else lead_ms))])
  expect events.first() is some(:found(_))
  expect_none_between(standing_beats(events), song.beats[change + 6..])
}
