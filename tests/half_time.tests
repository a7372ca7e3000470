// A song that drops to half time keeps its beats, but only until the twentieth even hit, and not
// after a long break.

import /core/music { Shapeless, Song, clicks, frames, metronome, rate, rock }
import /core/settings { Bpm, LeadMs, Settings }
import ./helpers/events {
  beats_after, beats_in, expect_followed, expect_none_between, first_beat_at, lands_on_beats,
  notices_in, standing_beats, tempos_in,
}
import ./helpers/player { Change, LeadChanges, ShortTakeover, events_in, mono }
import ./helpers/songs { Percent, Sound, song_of }

type HalfBpm = Int where 60 <= it <= 100
type BreakTenths = Int where 100 <= it <= 160

// Returns 20 s of clicks at 120 BPM, and then a soft note that's held for this long.
fn clicks_and_break(seconds: F64) -> Song {
  var song = song_of(clicks, 120.0, 20.0)
  song.hold_soft_note(seconds)
  song
}

// Returns 6 s of clicks at 120 BPM, and then 30 at half that, whose twentieth is at frame 200,000.
fn long_passage() -> Song {
  var song = song_of(clicks, 120.0, 6.0)
  song.play(clicks, 60.0, 30.0)
  song
}

// Expects a pulse at half the tempo of the song before it to end up with its own beats. It may
// speed up by a fraction of a BPM with each hit, but only to the twentieth, since a rival has to
// keep one tempo to take over.
fn expect_passage_ends(sound: Sound, bpm: Bpm, rest: Percent, drift: F64, settings: Settings) {
  var song = song_of(metronome, F64(2 * bpm), 6.0)
  song.silence(0.3 * F64(rest) / F64(bpm))
  change = song.beats.size
  hit_count = 34 + (settings.takeover_ms + settings.lead_ms) * bpm / 50_000
  for hit in 0..hit_count {
    song.play_beat(sound.pattern, hit, F64(bpm) + drift * F64(min(hit, 19)))
  }

  beats = standing_beats(events_in(song, settings))
  expect beats[0].bpm.is_near(F64(2 * bpm), 2.0)
  expect_none_between(beats, song.beats[change + 19..])

  slow = beats.filter(beat => beat.bpm < 1.5 * F64(bpm))
  expect slow.size >= 3 and slow.last() == beats.last()
  expect slow[0].position > song.beats[change] + settings.takeover_ms * rate / 1000
}

// --- A passage keeps its beats ---

test "clicks that drop to half time keep their beat" {
  var song = song_of(clicks, 120.0, 10.0)
  song.play("c.c.", 120.0, each(2.0, 18.0))
  song.play(clicks, 120.0, 8.0)
  expect expect_followed(events_in(song), song, 120.0) <= frames(3.5)
}

test "a half-time passage of eight bars keeps its beat" {
  var song = song_of(clicks, 120.0, 20.0)
  song.play("c.c.", 120.0, 16.0)
  song.play(clicks, 120.0, 20.0)
  expect expect_followed(events_in(song), song, 120.0) <= frames(3.5)
}

test "double-time and half-time passages don't flip the tempo" {
  var song = song_of(metronome, 90.0, 8.0)
  song.play("ssssssss", 90.0, 16.0)
  song.play("s.s.", 90.0, 8.0)
  song.play(metronome, 90.0, 4.0)
  events = events_in(song)
  expect notices_in(events) is [:found(_)] and lands_on_beats(events, song, 6.0)
}

test "half-time music keeps its beat for good if something is played between its hits" {
  var song = song_of(clicks, 120.0, 10.0)
  for _ in 0..3 {
    song.play("c.c.", 120.0, 14.0)
    song.play(each("c.cc", "khsh"), 120.0, 2.0)
  }

  expect expect_followed(events_in(song), song, 120.0) <= frames(3.5)
}

test "hinted clicks that drop to half time keep their beat" {
  var song = song_of(clicks, 120.0, each(3.0, 4.0, 10.0))
  song.play("c.c.", 120.0, 16.0)
  song.play(clicks, 120.0, 4.0)
  expect expect_followed(events_in(song, hint: 120.0), song, 120.0) <= 12_800
}

// --- It ends at its twentieth hit ---

test "slow clicks after fast ones lose the beat at the twentieth, and then take over" {
  (takeover_ms, earliest, latest) = each((3000, 312_000, 352_000), (30_000, 400_000, 568_000))
  var song = song_of(clicks, 120.0, 20.0)
  song.play(clicks, 60.0, 60.0)
  events = events_in(song, Settings { ..mono, takeover_ms })
  [:found(fast), :lost(lost), :found(slow)] = notices_in(events) else panic("wrong notices")
  expect fast.bpm.is_near(120.0, 1.0) and 312_000 <= lost.position <= 312_080
  expect slow.bpm.is_near(60.0, 1.0) and earliest <= slow.position <= latest
  expect slow.position - lost.position >= takeover_ms * rate / 1000

  later = standing_beats(events).filter(beat => beat.position > lost.position)
  expect later.all(beat => beat.position > slow.position and beat.bpm.is_near(60.0, 1.0))
  expect lands_on_beats(beats_after(events, lost.position), song, F64(slow.position) / F64(rate))
}

test "any pulse at half the last tempo has no beats between its hits from the twentieth on" (
  sound: Sound,
  bpm: HalfBpm,
  rest: Percent,
  drifts: Bool,
  lead_ms: LeadMs,
  takeover_ms: ShortTakeover,
) {
  set_time_limit(120s)
  drift = if drifts { 0.3 } else { 0.0 }
  expect_passage_ends(sound, bpm, rest, drift, Settings { ..mono, lead_ms, takeover_ms })
}

test "a slow pulse takes over even if its drift made it start its wait again" {
  expect_passage_ends(:snare, 97, 0, 0.3, Settings { ..mono, takeover_ms: 9101, lead_ms: 0 })
}

test "a fast count-in doesn't double a slow pulse past its twentieth hit" {
  var song = song_of(clicks, 120.0, 2.0)
  song.play(clicks, 60.0, 30.0)
  beats = standing_beats(events_in(song))
  expect_none_between(beats, song.beats[4 + 19..])
  expect beats.last() is some(beat) and beat.bpm.is_near(60.0, 1.0)
}

// --- The beats that were announced past its end are taken back ---

test "beats that were announced past a passage's twentieth hit are taken back" {
  (bpm, takeover_ms) = each((60, 0), (90, 4500))
  expect_passage_ends(:click, bpm, 0, 0.0, Settings { ..mono, takeover_ms, lead_ms: 2000 })
}

test "beats past a passage's twentieth hit are taken back, though the warning is now shorter" {
  song = long_passage()
  settings = Settings { ..mono, lead_ms: 2000, takeover_ms: 0 }
  events = events_in(song, settings, changes: [(each(189_000, 194_000, 200_000), :lead(0))])
  expect_none_between(standing_beats(events), song.beats[12 + 19..])
}

test "a takeover takes no beats back for a long warning that's passed, or that hasn't been used" {
  (lead_ms, at, later_ms) = each((2000, 160_000, 0), (0, 200_000, 2000))
  settings = Settings { ..mono, lead_ms, takeover_ms: 0 }
  events = events_in(long_passage(), settings, changes: [(at, :lead(later_ms))])
  expect notices_in(events) is [:found(_)]
  expect beats_in(events).last() is some(beat) and beat.bpm.is_near(60.0, 1.0)
}

test "however the warning changes near a passage's end, no beat stands between the hits after it" (
  lead_ms: LeadMs,
  steps: LeadChanges,
  is_prompt: Bool,
) {
  set_time_limit(120s)
  song = long_passage()
  changes =
    steps.sorted().map(((percent, later_ms)) => (180_000 + 300 * percent, Change.lead(later_ms)))
  settings = Settings { ..mono, lead_ms, takeover_ms: if is_prompt { 0 } else { 500 } }
  beats = standing_beats(events_in(song, settings, changes: changes))
  expect_none_between(beats, song.beats[12 + 19..])
  expect beats.last() is some(beat) and beat.bpm.is_near(60.0, 1.0)
}

// --- There's none once the pulse has been lost for 10 s ---

test "slow clicks after a long break aren't a half-time passage" {
  var song = clicks_and_break(30.0)
  song.play(clicks, 60.0, 60.0)
  events = events_in(song)
  [:found(_), :lost(lost), :found(found)] = notices_in(events) else panic("wrong notices")
  expect lost.position < 400_000 and found.bpm.is_near(60.0, 1.0) and found.position <= 480_000
  expect lands_on_beats(events, song, F64(found.position) / F64(rate))
}

test "once the pulse has been lost for 10 s, a pulse at half its tempo has no beats between hits" (
  filler: Shapeless,
  tenths: BreakTenths,
  sound: Sound,
  bpm: HalfBpm,
  takeover_ms: ShortTakeover,
) {
  set_time_limit(120s)
  var song = song_of(metronome, F64(2 * bpm), 5.0)
  song.add_shapeless(filler, F64(tenths) / 10.0)
  change = song.beats.size
  for hit in 0..14 + takeover_ms * bpm / 50_000 { song.play_beat(sound.pattern, hit, F64(bpm)) }

  events = events_in(song, Settings { ..mono, takeover_ms })
  [:found(_), :lost(lost), :found(found), ..] = notices_in(events) else panic("wrong notices")
  if found.position - lost.position < frames(10.0) { return }
  expect found.bpm.is_near(F64(bpm), 0.04 * F64(bpm))
  expect_none_between(standing_beats(events), song.beats[change..])

  // Among random notes, the slow tempo can take the lead by chance before its hits begin.
  expect filler == :random_notes or found.position > song.beats[change] + takeover_ms * rate / 1000
}

test "the old tempo is found again at once after a long break, and can drop to half time" {
  var song = clicks_and_break(30.0)
  song.play(clicks, 120.0, 30.0)
  song.play("c.c.", 120.0, 16.0)
  events = events_in(song)
  [:found(_), :lost(_), :found(found)] = notices_in(events) else panic("wrong notices")
  expect found.bpm.is_near(120.0, 1.0) and found.position <= 416_000
  expect lands_on_beats(events, song, 52.0)
}

test "a song that comes back from a long break with seven slow hits keeps its tempo" {
  var song = clicks_and_break(15.0)
  song.play(clicks, 60.0, 7.0)
  song.play(clicks, 120.0, 8.0)
  events = events_in(song)
  expect notices_in(events) is [:found(_), :lost(_), :found(found)]
    and found.position < frames(43.0)
  expect tempos_in(events).all(bpm => bpm.is_near(120.0, 1.0))
}

test "slow clicks after a short break are a half-time passage" {
  var song = clicks_and_break(4.0)
  song.play(clicks, 60.0, 8.0)
  song.play(clicks, 120.0, 18.0)
  events = events_in(song)
  [:found(_), :lost(lost), :found(found)] = notices_in(events) else panic("wrong notices")
  expect lost.position < 192_000 and found.position <= 220_000
  expect tempos_in(events).all(bpm => bpm.is_near(120.0, 1.0))
}

// --- A hint neither starts one nor makes one longer ---

test "a hint doesn't make a half-time passage last longer" {
  bpm = each(120.0, 160.0, 200.0)
  var song = song_of(clicks, bpm, 8.0)
  song.add_shapeless(:hiss, each(0.0, 4.0))
  song.play(clicks, bpm / 2.0, 30.0)
  settings = Settings { ..mono, takeover_ms: each(0, 3000) }
  expect first_beat_at(bpm / 2.0, events_in(song, settings, changes: [(frames(6.0), :hint(bpm))]))
    <= first_beat_at(bpm / 2.0, events_in(song, settings))
}

test "a hint doesn't start a half-time passage when the sounds between slow beats stop" {
  var song = song_of(rock, 72.0, 10.0)
  change = song.samples.size
  expect first_beat_at(144.0, events_in(song, changes: [(frames(5.0), :hint(144.0))])) < change
  song.play(metronome, 72.0, 16.0)
  events = events_in(song, changes: [(change + frames(each(0.0, 2.0, 4.0)), :hint(144.0))])
  expect notices_in(events) is [:found(_)] and tempos_in(events).all(bpm => bpm.is_near(72.0, 1.0))
}

test "a hinted count-in doesn't make a half-time passage of the slow pulse after it" {
  bpm = each(60.0, 89.0, 98.0)
  var song = Song {}
  for beat in 0..each(3, 4) { song.play_beat(clicks, beat, 2.0 * bpm) }
  change = song.beats.size
  song.play(clicks, bpm, 16.0)
  beats = standing_beats(events_in(song, hint: 2.0 * bpm))
  expect_none_between(beats, song.beats[change + 2..])
  expect beats.last() is some(beat) and beat.bpm.is_near(bpm, 1.0)
}
