// A hint settles half or double speed, but the sound still decides. quick_start.tests has what it
// does for the first few beats.

import /core/announcer { Event, Lost }
import /core/music { Song, clicks, frames, rock }
import /core/settings { Bpm, Settings }
import ./helpers/events {
  beats_after, beats_in, expect_beats_on_hits, expect_followed, expect_none_between, first_beat_at,
  lands_on_beats, notices_in, tempos_in,
}
import ./helpers/player {
  Arrival, HintError, Player, any_tempo, arrive_by, events_in, hint_for, mono,
}
import ./helpers/songs { Drums, Percent, Ratio, Sound, clicks_by_turns, pulse_of, song_of, spaced }

type HalvedBpm = Int where 30 <= it <= 100

// A hint, or its withdrawal, and how much is played after it, in percent of 5 s.
data HintStep { ratio: Ratio?, is_slower: Bool, length: Percent }

type HintSteps = List<HintStep> where it.size <= 8

// Expects one "found", and then a beat on every other one of the song's. If some are louder, the
// beats may move onto those once, after ten or so.
fn expect_every_other(events: [Event], take song: Song, bpm: Bpm, may_move: Bool = false) {
  expect notices_in(events) is [:found(found)] and found.bpm.is_near(F64(bpm), 0.04 * F64(bpm))
  gap = song.beats[1] - song.beats[0]
  hits = beats_in(events).map(beat => (beat.position - song.beats[0] + gap / 2) / gap)
  var wanted = spaced(hits[0], 2, song.beats.size)
  if may_move and hits.find_where(hit => (hit - hits[0]) % 2 == 1) is some(moved) {
    expect moved >= 9 and hits[moved] - hits[moved - 1] <= 3
    wanted = wanted[..moved] + spaced(hits[moved], 2, song.beats.size)
  }

  song.beats = wanted.map(hit => song.beats[hit])
  expect_beats_on_hits(events, song, bpm)
}

// --- Giving and withdrawing one ---

test "a hint replaces the last one, unless it isn't an allowed tempo" {
  var player = Player.new()
  for bpm in [60.0, 200.0, 120.0] { player.change(:hint(bpm)) }
  for bpm in [0.0, 59.9, 200.1, 0.0 / 0.0, F64.infinity()] {
    expect player.change(:hint(bpm)) fails :out_of_range
  }

  song = song_of(clicks, 120.0, 30.0)
  expect player.play(song) == events_in(song, hint: 120.0)
}

test "a hint that's withdrawn or cleared by a seek has no effect" {
  var player = Player.new()
  player.change(:hint(120.0))
  if each(true, false) { player.change(:withdraw_hint) } else { _ = player.predictor.seek(0) }
  song = song_of(clicks, 120.0, 6.0)
  expect player.play(song) == events_in(song)
}

test "a hint lasts through a sustained silence, and not through a seek" {
  var song = song_of(clicks, 120.0, 10.0), player = Player.new()
  song.silence(2.0)
  song.play(clicks, 120.0, 6.0)
  player.change(:hint(120.0))
  notices = notices_in(player.play(song))
  [:found(_), :lost(lost), :found(found)] = notices else panic("wrong notices")
  expect lost == Lost { position: 88_080, reason: :silence }
  expect found.bpm.is_near(120.0, 1.0) and found.position <= 108_800

  _ = player.predictor.seek(800_000)
  is_given_again = each(false, true)
  if is_given_again { player.change(:hint(120.0)) }
  some(:found(again)) = player.play(song).first() else panic("not found")
  expect if is_given_again { again.position <= 812_800 } else { again.position == 828_000 }
}

test "giving the same hint again changes nothing" {
  song = clicks_by_turns(3000, 0.5, 0.3, 40.0)
  var player = Player.new(), events = player.push(song.samples[..160_000])
  for block in song.samples[160_000..].chunks(512) {
    player.change(:hint(80.0))
    events.append(player.push(block))
  }

  expect events == events_in(song, changes: [(160_000, :hint(80.0))])
}

// --- Half or double speed ---

test "a hint settles whether clicks are followed at half or double speed" {
  (soft, hint, unhinted) = each((F32(0.3), 80.0, 160.0), (F32(0.05), 160.0, 80.0))
  var song = clicks_by_turns(3000, 0.5, soft, 40.0)
  expect tempos_in(events_in(song)).all(bpm => bpm.is_near(unhinted, 1.0))

  if hint == 160.0 { song.beats = clicks_by_turns(3000, 0.5, 0.5, 40.0).beats }
  events = events_in(song, mono, hint)
  _ = expect_followed(events, song, hint)
  expect tempos_in(events).all(bpm => bpm.is_near(hint, 1.0))
}

test "equal clicks at double the hint have a beat on every other one" {
  song = clicks_by_turns(3000, 0.5, 0.5, 40.0)
  events = events_in(song, hint: 80.0)
  expect_every_other(events, song, 80)
  expect tempos_in(events).all(bpm => bpm.is_near(80.0, 1.0))
}

test "any even pulse at double the hint has a beat on every other hit" (
  sound: Sound,
  bpm: HalvedBpm,
  error: HintError,
  arrival: Arrival,
) {
  set_time_limit(120s)
  hint = hint_for(F64(bpm), error, any_tempo)
  (events, song) = arrive_by(arrival, pulse_of(sound, 2 * bpm), any_tempo, hint)
  expect_every_other(events, song, bpm, may_move: sound == :kick_and_snare)
}

test "a hint settles the speed of drums, for good" {
  (pattern, bpm, times) = each(
    ("khhhshhhkhhhshhh", 66.0, 1.0),
    ("khhkshkhhhkhshhh", 70.0, 1.0),
    (rock, 128.0, 0.5),
    (rock, 96.0, 2.0),
  )

  events = events_in(song_of(pattern, bpm, 20.0), hint: 1.02 * times * bpm)
  expect notices_in(events) is [:found(_)]
  expect tempos_in(events).all(tempo => tempo.is_near(times * bpm, 0.01 * times * bpm))
}

test "slow, busy drums begin at the hinted speed, wherever a seek lands" {
  (pattern, bpm) = each(("khhkshkhhhkhshhh", 80.0), ("k.h.s.hkh.k.s.h.", 72.0), (rock, 61.0))
  (events, _) = arrive_by(:seek(each(0..20) * 5), song_of(pattern, bpm, 8.0), mono, bpm)
  expect notices_in(events) is [:found(found)] and found.bpm.is_near(bpm, 1.0)
}

// --- A wrong hint ---

test "clicks that don't bear a hint out are found at their own tempo" {
  (hint, bpm, latest) = each((100.0, 120.0, 36_000), (120.0, 60.0, 56_080))
  song = song_of(clicks, bpm, 30.0)
  events = events_in(song, mono, hint)
  expect expect_followed(events, song, bpm) <= latest
  expect tempos_in(events).all(tempo => tempo.is_near(bpm, 1.0))
}

test "drums that don't bear a hint out have the events that they would without it" {
  song = song_of(each(Drums.all).pattern, 124.0, 10.0)
  expect events_in(song, hint: each(70.0, 82.7, 93.0, 110.0, 140.0, 165.3, 186.0))
    == events_in(song)
}

test "a hint that's left from the last song doesn't hold up the next one's tempo" {
  (pattern, bpm) = each((rock, 140.0), (rock, 104.0), ("k.hs.hk.hs.h", 80.0))
  var song = song_of(rock, 160.0, 10.0)
  song.play(pattern, bpm, 16.0)
  expect first_beat_at(bpm, events_in(song, hint: 160.0))
    <= first_beat_at(bpm, events_in(song)) + frames(1.0)
}

test "a hint that's only borne out for part of each bar doesn't leave a new song without beats" {
  var song = song_of(rock, 120.0, 8.0)
  song.play("s.s.s.ss", 75.0, 24.0)
  settings = Settings { ..mono, fastest_bpm: 160 }
  events = events_in(song, settings, changes: [(frames(8.0), :hint(150.0))])
  expect notices_in(events) is [:found(_), :lost(_), :found(found)]
    and found.position <= frames(8.0 + 12.0)
}

// --- During a song ---

test "a tempo that's hinted during a song waits for the takeover time, and lands on the loud clicks" {
  (first, second) = each((F32(0.5), F32(0.3)), (F32(0.3), F32(0.5)))
  song = clicks_by_turns(3000, first, second, 40.0)
  events = events_in(song, changes: [(160_000, :hint(80.0))])
  expect notices_in(events) is [:found(found)] and found.bpm.is_near(160.0, 1.0)
  expect 184_000 + frames(0.1) <= first_beat_at(80.0, events)
  expect tempos_in(beats_after(events, 207_999)).all(bpm => bpm.is_near(80.0, 1.0))
  expect lands_on_beats(events, song, 26.0)
}

test "a hint that's withdrawn while its tempo waits leaves the old one" {
  song = clicks_by_turns(3000, 0.5, 0.3, 40.0)
  events = events_in(song, changes: [(160_000, :hint(80.0)), (168_000, :withdraw_hint)])
  expect notices_in(events) is [:found(_)] and tempos_in(events).all(bpm => bpm.is_near(160.0, 1.0))
}

// The clicks never change, so only a hint can move the tempo.
test "however hints come and go, beats stay on the clicks, and their tempo waits to jump" (
  steps: HintSteps,
) {
  set_time_limit(120s)
  song = clicks_by_turns(3000, 0.5, 0.5, 50.0)
  var player = Player.new(), events = player.push(song.samples[..frames(4.0)])
  for step in steps {
    if step.ratio is some(ratio) {
      bpm = if step.is_slower { 160.0 / ratio.times } else { 80.0 * ratio.times }
      player.change(:hint(hint_for(bpm, 0)))
    } else {
      player.change(:withdraw_hint)
    }

    start = player.predictor.position()
    events.append(player.push(song.samples[start..start + frames(0.05) * step.length]))
  }

  beats = beats_in(events)
  expect notices_in(events) is [:found(_)]
  expect_none_between(beats, song.beats)

  // The last beat at the old tempo was announced before the jump, and the first at the new after
  // it.
  var settled = frames(4.0)
  for at in 1..beats.size {
    if beats[at].bpm.is_near(beats[at - 1].bpm, 1.0) { continue }
    expect beats[at].position - settled >= frames(3.0)
    settled = beats[at - 1].position
  }
}
