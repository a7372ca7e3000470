import ./core/announcer { Beat, Lost }
import ./core/music {
  Shapeless, Song, cd_rate, clicks, frames, metronome, pulse_in_band, rate, rock,
}
import ./core/settings { Bpm }
import ./tests/helpers/events {
  beats_after, beats_in, expect_beats_on_hits, expect_followed, expect_none_between, first_beat_at,
  lands_on_beats, notices_in, tempos_in,
}
import ./tests/helpers/player {
  Arrival, Change, HintError, LeadChanges, Player, any_tempo, arrive_by, events_in, hint_for, mono,
}
import ./tests/helpers/songs {
  Drums, Percent, Ratio, Sound, clicks_by_turns, pulse_of, song_of, spaced,
}

test "beats land on a steady rhythm" {
  bpm = each(72.0, 100.0, 128.0, 141.0, 174.0)
  song = song_of(each(metronome, rock), bpm, 12.0)
  events = events_in(song)
  expect notices_in(events) is [:found(found)] and found.bpm.is_near(bpm, 1.0)
  expect lands_on_beats(events, song, 6.0)
  expect beats_in(events).last() is some(beat) and beat.confidence > 0.5
}

test "beats are neither early nor late on average, wherever in a hop the hits fall" {
  song = song_of(each(clicks, metronome), 127.0, 20.0)
  gap = song.beats[1]
  errors = beats_in(events_in(song)).map(beat => (beat.position + gap / 2) % gap - gap / 2)
  expect errors.size > 30 and (errors.sum() / errors.size).abs() <= frames(0.002)
}

test "clicks that are slower than is allowed are followed at double speed" {
  bpm = each(100.0, 118.0)
  song = song_of("c.c.", bpm, 60.0)
  expect expect_followed(events_in(song), song, bpm) <= frames(3.5)
}

test "a song that's faster than is allowed is followed at half speed" {
  song = song_of(rock, 150.0, 12.0)
  beats = beats_in(events_in(song, Settings { ..mono, fastest_bpm: 130 }))
  expect beats.size > 8 and beats.all(beat => beat.bpm.is_near(75.0, 1.0))
}

// A beat at 130 BPM isn't a whole number of ticks.
test "a song that's just outside the allowed tempos is reported at the limit, and not past it" {
  (slowest_bpm, fastest_bpm, bpm) = each((100, 130, 130.5), (130, 130, 130.0), (130, 160, 129.5))
  settings = Settings { ..mono, slowest_bpm, fastest_bpm }
  tempos = tempos_in(events_in(song_of(rock, bpm, 8.0), settings))
  expect tempos.size > 5
  for tempo in tempos { expect F64(slowest_bpm) <= tempo <= F64(fastest_bpm) }
  expect tempos.all(tempo => tempo.is_near(130.0, 0.1))
}

test "syncopated kicks don't pull the tempo to four thirds of the beat's" {
  beats = beats_in(events_in(song_of("khhkshkhhhkhshhh", 105.0, 15.0)))
  expect beats.last() is some(beat) and beat.bpm.is_near(105.0, 1.0)
}

test "it makes no difference how the samples are cut into blocks" {
  song = song_of(rock, 120.0, 5.0)
  var stereo = List<F32>()
  for sample in song.samples { stereo.extend([sample, sample / 2.0]) }

  var whole = Player.new(Settings.new(rate, 2)), cut = copy whole, events = List<Event>()
  for block in stereo.chunks(each(1, 159, 161, 4097)) { events.append(cut.push(block)) }
  expect events.size > 2 and events == whole.push(stereo)
  expect cut.predictor.position() == song.samples.size
}

test "an empty block changes nothing" {
  var predictor = Predictor.new(mono)
  expect predictor.listen([]) == Heard { used: 0, event: none } and predictor.position() == 0
}

expect Predictor.new(Settings.new(0, 2)) fails :sample_rate

test "a sustained silence stops the beats, and the next song is found afresh" {
  var song = song_of(rock, 120.0, 8.0)
  song.hiss(0.01, 0.5)
  silence_start = song.samples.size
  song.hiss(3.0, each(0.0, 0.0009))
  next_start = song.samples.size
  song.play(rock, 140.0, 8.0)

  events = events_in(song)
  [:found(_), :lost(lost), :found(found)] = notices_in(events) else panic("wrong notices")
  expect lost.reason == :silence and lost.position == silence_start + frames(1.5)
  expect found.bpm.is_near(140.0, 1.0) and found.position - next_start < frames(4.0)
  expect not beats_in(events)
    .any(beat => lost.position + frames(0.14) < beat.position < found.position)
}

// A hop is 220 frames at this rate, so the silence time isn't a whole number of them.
test "a silence stops the beats if it lasts 10 ms past the set time, and not if it's short of it" {
  (silent_frames, stops) = each((4409, false), (4410 + 220, true))
  var player = Player.new(Settings { sample_rate: 22_050, channels: 2, silence_ms: 200 })

  // Clicks over a hum that's just audible, in one channel only.
  var samples = List<F32>()
  for frame in 0..5 * 22_050 + each(0, 73, 150) {
    samples.extend([0.0, if frame % 11_025 == 0 { 0.5 } else { 0.001 }])
  }

  samples.grow_by(2 * silent_frames, 0.0)
  samples.grow_by(2 * 220, 0.001)
  notices = notices_in(player.push(samples))
  if stops {
    expect notices is [:found(_), :lost(lost)] and lost.reason == :silence
  } else {
    expect notices is [:found(_)]
  }
}

test "a quiet pulse after a loud song and a sustained silence is found by its ninth hit" {
  var quiet = song_of(clicks, 60.0, 20.0)
  for edit sample in quiet.samples { sample /= 20.0 }
  (events, song) = arrive_by(:silence, quiet, mono)
  expect expect_followed(events, song, 60.0) <= song.beats[8]
}

test "the beats carry on through a short break" {
  var song = song_of(rock, 120.0, 8.0)
  song.play("....", 120.0, 1.0)
  song.play(rock, 120.0, 4.0)
  events = events_in(song)
  expect notices_in(events) is [:found(_)] and lands_on_beats(events, song, 6.0)
}

test "a stream that's silent from the start has no events" {
  var song = Song {}
  song.silence(5.0)
  expect events_in(song).is_empty()
}

test "after a seek, the beats are those of a new predictor, counted from the new position" {
  var player = Player.new()
  _ = player.push(song_of(rock, 100.0, 7.0).samples + [0.5, 0.5, 0.5])
  position = each(0, 12_345, 1 << 50)
  expect player.predictor.seek(position) == :lost(Lost { position, reason: :seek })
  expect player.predictor.position() == position

  song = song_of(rock, 140.0, 7.0)
  fresh = beats_in(events_in(song)).map(beat => Beat { ..beat, position: beat.position + position })
  expect fresh.size > 5 and beats_in(player.play(song)) == fresh
}

test "a seek without a pulse has no notice" {
  var predictor = Predictor.new(mono)
  expect predictor.seek(100) is none
}

test "a seek in the middle of a frame begins a whole one" {
  var player = Player.new(Settings.new(rate, 2))
  _ = player.push([0.5])
  _ = player.predictor.seek(100)
  _ = player.push([0.5])
  expect player.predictor.position() == 100
}

test "a position that's out of range is refused" {
  var predictor = Predictor.new(mono)
  expect predictor.seek(each(-1, max_position + 1)) fails :out_of_range
  expect predictor.position() == 0
  _ = predictor.seek(max_position)
  expect predictor.listen([0.0]) fails :out_of_range
}

test "a new tempo takes over later by just as much as the takeover time is longer" {
  var song = song_of(rock, 120.0, 8.0)
  song.play(rock, 150.0, 16.0)
  prompt = first_beat_at(150.0, events_in(song, Settings { ..mono, takeover_ms: 2000 }))
  patient = first_beat_at(150.0, events_in(song, Settings { ..mono, takeover_ms: 6000 }))
  expect prompt > frames(8.0 + 2.0)
  expect (patient - prompt - frames(4.0)).abs() <= frames(0.4)
  expect lands_on_beats(events_in(song), song, 18.0)
}

test "a count-in at another tempo doesn't make the first beats wait for the takeover time" {
  var song = song_of(metronome, 100.0, 1.8)
  song.play("khhhshkhhhkhshhh", 112.0, 10.0)
  events = events_in(song, Settings { ..mono, takeover_ms: 30_000 })
  expect notices_in(events) is [:found(found)]
    and found.bpm.is_near(112.0, 1.0)
    and found.position < frames(7.0)
}

type CountIn = Int where 2 <= it <= 4
type SongBpm = Int where 70 <= it <= 180

test "however a song opens, a takeover time past 1 s doesn't change where its pulse is found" (
  count_in: CountIn,
  count_bpm: SongBpm,
  bpm: SongBpm,
  extra_ms: u16,
) {
  set_time_limit(120s)
  var song = Song {}
  for beat in 0..count_in { song.play_beat(metronome, beat, F64(count_bpm)) }
  song.play("khhhshkhhhkhshhh", F64(bpm), 7.0)
  expect events_in(song, Settings { ..mono, takeover_ms: 1000 + Int(extra_ms) }).first()
    == events_in(song, Settings { ..mono, takeover_ms: 1000 }).first()
}

test "a band that slowly speeds up is followed" {
  var song = Song {}
  for beat in 0..80 { song.play_beat(rock, beat, 120.0 + F64(beat) * 0.04) }
  events = events_in(song)
  expect notices_in(events) is [:found(_)] and lands_on_beats(events, song, 6.0)
}

test "beats are found under hiss and a held chord" {
  var song = song_of(rock, 128.0, 12.0), hiss = Song {}, chord = Song {}
  hiss.hiss(12.5, 0.1)
  chord.chord(12.5, [110.0, 220.0, 330.0])
  for at in 0..song.samples.size { song.samples[at] += hiss.samples[at] + chord.samples[at] }
  expect lands_on_beats(events_in(song), song, 7.0)
}

test "a pulse that's in just one frequency band is followed" {
  var player = Player.new(Settings.new(cd_rate, 1))
  events = player.push(pulse_in_band(each(0..4), 10))
  expect notices_in(events) is [:found(found)] and found.bpm.is_near(120.0, 1.0)
  beats = beats_in(events).last_items(6)
  expect beats.size == 6
  for at, beat in beats {
    expect (beat.position - (15 + at) * cd_rate / 2).abs() <= cd_rate * 15 / 1000
  }
}

type Passage = drums(Bpm) | shapeless(Shapeless) | silence | odd_sample(F32) | seek(u32)
type Passages = List<Passage> where it.size <= 5

fn sound_of(passage: Passage) -> List<F32> {
  var song = Song {}
  match passage {
    :drums(bpm) => song.play(rock, F64(bpm), 6.0)
    :shapeless(sound) => song.add_shapeless(sound, 2.0)
    :silence => song.silence(2.0)
    :odd_sample(sample) => song.samples.push(sample)
    :seek(_) => {}
  }

  song.samples
}

// This sees only what a player would, so it doesn't rely on the state that the claims speak of.
test "any stream's events keep the rules" (passages: Passages, fastest_bpm: Bpm, lead_ms: u8) {
  var predictor = Predictor.new(Settings { ..mono, slowest_bpm: 30, fastest_bpm, lead_ms })
  var has_pulse = false, last_beat: Int? = none
  for passage in [Passage.drums(fastest_bpm)] + passages {
    if passage is :seek(position) {
      expect (predictor.seek(position) is not none) == has_pulse
      (has_pulse, last_beat) = (false, none)
    }

    for block in sound_of(passage).chunks(1) {
      event = predictor.listen(block).event else continue
      expect has_pulse == (event is not :found(_))
      has_pulse = event is not :lost(_)
      :beat(beat) = event else continue
      expect 0 <= (beat.position - predictor.position()) * 1000 / rate - lead_ms <= 41
      if last_beat is some(last) { expect (beat.position - last) * fastest_bpm >= 60 * rate }
      last_beat = beat.position
    }

    if passage is :silence { expect not has_pulse }
  }
}

// Mixes every event's position, tempo and confidence into one number.
fn fingerprint(events: [Event]) -> Int {
  var mixed = 0
  for event in events {
    (position, measures) = match event {
      :found(found) => (found.position, found.bpm)
      :beat(beat) => (beat.position, beat.bpm + beat.confidence)
      :lost(lost) => (lost.position, 0.0)
    }

    mixed = (31 * mixed + position + (1000.0 * measures).to_int_clamped()) % 1_000_000_007
  }

  mixed
}

// The numbers are from the last version that had no hints.
test "these streams with no hint keep their events" {
  (pattern, bpm, wanted) = each(
    (clicks, 60.0, 344612431),
    (clicks, 198.0, 707722339),
    (rock, 84.0, 703867134),
    ("khhkshkhhhkhshhh", 105.0, 203603763),
    ("k.hs.hk.ks.h", 170.0, 817524488),
  )

  var song = song_of(pattern, bpm, 12.0)
  song.play("s.s.", bpm, 24.0)
  song.add_shapeless(:random_notes, 12.0)
  song.play(rock, 0.8 * bpm, 10.0)
  song.silence(2.0)
  song.play(pattern, bpm, 8.0)
  expect fingerprint(events_in(song)) == wanted
}

test "a hint replaces the last one, unless it isn't an allowed tempo" {
  var player = Player.new()
  for bpm in [60.0, 200.0, 120.0] { player.change(:hint(bpm)) }
  for bpm in [0.0, 59.9, 200.1, 0.0 / 0.0, F64.infinity()] {
    expect player.change(:hint(bpm)) fails :out_of_range
  }

  song = song_of(clicks, 120.0, 30.0)
  expect player.play(song) == events_in(song, hint: 120.0)
}

test "a hint that's withdrawn or cleared by a seek has no effect" {
  var player = Player.new()
  player.change(:hint(120.0))
  if each(true, false) { player.change(:withdraw_hint) } else { _ = player.predictor.seek(0) }
  song = song_of(clicks, 120.0, 6.0)
  expect player.play(song) == events_in(song)
}

test "clicks that don't bear a hint out are found at their own tempo" {
  (hint, bpm, latest) = each((100.0, 120.0, 36_000), (120.0, 60.0, 56_080))
  song = song_of(clicks, bpm, 30.0)
  events = events_in(song, mono, hint)
  expect expect_followed(events, song, bpm) <= latest
  expect tempos_in(events).all(tempo => tempo.is_near(bpm, 1.0))
}

test "a hint lasts through a sustained silence, and not through a seek" {
  var song = song_of(clicks, 120.0, 10.0), player = Player.new()
  song.silence(2.0)
  song.play(clicks, 120.0, 6.0)
  player.change(:hint(120.0))
  notices = notices_in(player.play(song))
  [:found(_), :lost(lost), :found(found)] = notices else panic("wrong notices")
  expect lost == Lost { position: 88_080, reason: :silence }
  expect found.bpm.is_near(120.0, 1.0) and found.position <= 108_800

  _ = player.predictor.seek(800_000)
  is_given_again = each(false, true)
  if is_given_again { player.change(:hint(120.0)) }
  some(:found(again)) = player.play(song).first() else panic("not found")
  expect if is_given_again { again.position <= 812_800 } else { again.position == 828_000 }
}

test "a hint settles whether clicks are followed at half or double speed" {
  (soft, hint, unhinted) = each((F32(0.3), 80.0, 160.0), (F32(0.05), 160.0, 80.0))
  var song = clicks_by_turns(3000, 0.5, soft, 40.0)
  expect tempos_in(events_in(song)).all(bpm => bpm.is_near(unhinted, 1.0))

  if hint == 160.0 { song.beats = clicks_by_turns(3000, 0.5, 0.5, 40.0).beats }
  events = events_in(song, mono, hint)
  _ = expect_followed(events, song, hint)
  expect tempos_in(events).all(bpm => bpm.is_near(hint, 1.0))
}

// Expects one "found", and then a beat on every other one of the song's. If some are louder, the
// beats may move onto those once, after ten or so.
fn expect_every_other(events: [Event], take song: Song, bpm: Bpm, may_move: Bool = false) {
  expect notices_in(events) is [:found(found)] and found.bpm.is_near(F64(bpm), 0.04 * F64(bpm))
  gap = song.beats[1] - song.beats[0]
  hits = beats_in(events).map(beat => (beat.position - song.beats[0] + gap / 2) / gap)
  var wanted = spaced(hits[0], 2, song.beats.size)
  if may_move and hits.find_where(hit => (hit - hits[0]) % 2 == 1) is some(moved) {
    expect moved >= 9 and hits[moved] - hits[moved - 1] <= 3
    wanted = wanted[..moved] + spaced(hits[moved], 2, song.beats.size)
  }

  song.beats = wanted.map(hit => song.beats[hit])
  expect_beats_on_hits(events, song, bpm)
}

test "equal clicks at double the hint have a beat on every other one" {
  song = clicks_by_turns(3000, 0.5, 0.5, 40.0)
  events = events_in(song, hint: 80.0)
  expect_every_other(events, song, 80)
  expect tempos_in(events).all(bpm => bpm.is_near(80.0, 1.0))
}

type HalvedBpm = Int where 30 <= it <= 100

test "any even pulse at double the hint has a beat on every other hit" (
  sound: Sound,
  bpm: HalvedBpm,
  error: HintError,
  arrival: Arrival,
) {
  set_time_limit(120s)
  hint = hint_for(F64(bpm), error, any_tempo)
  (events, song) = arrive_by(arrival, pulse_of(sound, 2 * bpm), any_tempo, hint)
  expect_every_other(events, song, bpm, may_move: sound == :kick_and_snare)
}

test "a hint settles the speed of drums, for good" {
  (pattern, bpm, times) = each(
    ("khhhshhhkhhhshhh", 66.0, 1.0),
    ("khhkshkhhhkhshhh", 70.0, 1.0),
    (rock, 128.0, 0.5),
    (rock, 96.0, 2.0),
  )

  events = events_in(song_of(pattern, bpm, 20.0), hint: 1.02 * times * bpm)
  expect notices_in(events) is [:found(_)]
  expect tempos_in(events).all(tempo => tempo.is_near(times * bpm, 0.01 * times * bpm))
}

test "slow, busy drums begin at the hinted speed, wherever a seek lands" {
  (pattern, bpm) = each(("khhkshkhhhkhshhh", 80.0), ("k.h.s.hkh.k.s.h.", 72.0), (rock, 61.0))
  (events, _) = arrive_by(:seek(each(0..20) * 5), song_of(pattern, bpm, 8.0), mono, bpm)
  expect notices_in(events) is [:found(found)] and found.bpm.is_near(bpm, 1.0)
}

test "drums that don't bear a hint out have the events that they would without it" {
  song = song_of(each(Drums.all).pattern, 124.0, 10.0)
  expect events_in(song, hint: each(70.0, 82.7, 93.0, 110.0, 140.0, 165.3, 186.0))
    == events_in(song)
}

test "a tempo that's hinted during a song waits for the takeover time, and lands on the loud clicks" {
  (first, second) = each((F32(0.5), F32(0.3)), (F32(0.3), F32(0.5)))
  song = clicks_by_turns(3000, first, second, 40.0)
  events = events_in(song, changes: [(160_000, :hint(80.0))])
  expect notices_in(events) is [:found(found)] and found.bpm.is_near(160.0, 1.0)
  expect 184_000 + frames(0.1) <= first_beat_at(80.0, events)
  expect tempos_in(beats_after(events, 207_999)).all(bpm => bpm.is_near(80.0, 1.0))
  expect lands_on_beats(events, song, 26.0)
}

test "giving the same hint again changes nothing" {
  song = clicks_by_turns(3000, 0.5, 0.3, 40.0)
  var player = Player.new(), events = player.push(song.samples[..160_000])
  for block in song.samples[160_000..].chunks(512) {
    player.change(:hint(80.0))
    events.append(player.push(block))
  }

  expect events == events_in(song, changes: [(160_000, :hint(80.0))])
}

test "a hint that's withdrawn while its tempo waits leaves the old one" {
  song = clicks_by_turns(3000, 0.5, 0.3, 40.0)
  events = events_in(song, changes: [(160_000, :hint(80.0)), (168_000, :withdraw_hint)])
  expect notices_in(events) is [:found(_)] and tempos_in(events).all(bpm => bpm.is_near(160.0, 1.0))
}

test "a hint that's left from the last song doesn't hold up the next one's tempo" {
  (pattern, bpm) = each((rock, 140.0), (rock, 104.0), ("k.hs.hk.hs.h", 80.0))
  var song = song_of(rock, 160.0, 10.0)
  song.play(pattern, bpm, 16.0)
  expect first_beat_at(bpm, events_in(song, hint: 160.0))
    <= first_beat_at(bpm, events_in(song)) + frames(1.0)
}

test "a hint that's only borne out for part of each bar doesn't leave a new song without beats" {
  var song = song_of(rock, 120.0, 8.0)
  song.play("s.s.s.ss", 75.0, 24.0)
  settings = Settings { ..mono, fastest_bpm: 160 }
  events = events_in(song, settings, changes: [(frames(8.0), :hint(150.0))])
  expect notices_in(events) is [:found(_), :lost(_), :found(found)]
    and found.position <= frames(8.0 + 12.0)
}

// A hint, or its withdrawal, and how much is played after it, in percent of 5 s.
data HintStep { ratio: Ratio?, is_slower: Bool, length: Percent }
type HintSteps = List<HintStep> where it.size <= 8

// This sees only what a player would. The clicks never change, so only a hint can move the tempo.
test "however hints come and go, beats stay on the clicks, and their tempo waits to jump" (
  steps: HintSteps,
) {
  set_time_limit(120s)
  song = clicks_by_turns(3000, 0.5, 0.5, 50.0)
  var player = Player.new(), events = player.push(song.samples[..frames(4.0)])
  for step in steps {
    if step.ratio is some(ratio) {
      bpm = if step.is_slower { 160.0 / ratio.times } else { 80.0 * ratio.times }
      player.change(:hint(hint_for(bpm, 0)))
    } else {
      player.change(:withdraw_hint)
    }

    start = player.predictor.position()
    events.append(player.push(song.samples[start..start + frames(0.05) * step.length]))
  }

  beats = beats_in(events)
  expect notices_in(events) is [:found(_)]
  expect_none_between(beats, song.beats)

  // The last beat at the old tempo was announced before the jump, and the first at the new after
  // it.
  var settled = frames(4.0)
  for at in 1..beats.size {
    if beats[at].bpm.is_near(beats[at - 1].bpm, 1.0) { continue }
    expect beats[at].position - settled >= frames(3.0)
    settled = beats[at - 1].position
  }
}

// The numbers are from the last version whose warning couldn't be changed. The streams have the
// two things that depend on it, which are a quick start and a takeover near a passage's end.
test "these hinted streams keep their events, with a short or a long warning" {
  (bpm, lead_ms, takeover_ms, wanted) = each(
    (120.0, 0, 0, 24847488),
    (120.0, 2000, 0, 960488041),
    (180.0, 700, 4500, 776412576),
    (180.0, 2000, 4500, 9278317),
    (290.0, 1000, 3000, 90324792),
    (290.0, 2000, 3000, 49371213),
  )

  var song = song_of(clicks, bpm, 6.0)
  song.play(clicks, bpm / 2.0, 26.0)
  song.silence(2.5)
  song.play(rock, bpm, 8.0)
  settings = Settings { ..any_tempo, lead_ms, takeover_ms }
  expect fingerprint(events_in(song, settings, hint: bpm)) == wanted
}

test "a longer or shorter warning takes effect at once, and the pulse carries on" {
  (lead_ms, later_ms) = each((100, 300), (300, 0))
  song = song_of(clicks, 120.0, 30.0)
  events = events_in(song, Settings { ..mono, lead_ms }, changes: [(80_400, :lead(later_ms))])
  expect expect_followed(events, song, 120.0) == 28_000 and lands_on_beats(events, song, 4.0)
}

test "a warning that's changed before the pulse is found is as good as a setting" {
  song = song_of(clicks, 120.0, 30.0)
  expect events_in(song, changes: [(each(0, 8000), :lead(2000))])
    == events_in(song, Settings { ..mono, lead_ms: 2000 })
}

test "giving the warning that's in use changes nothing" {
  song = song_of(clicks, 120.0, 30.0)
  changes = List.filled_by(song.samples.size / 512, block => (512 * (block + 1), Change.lead(100)))
  expect events_in(song, changes: changes) == events_in(song)
}

test "a warning that's out of range is refused, and changes nothing" {
  song = song_of(clicks, 120.0, 30.0)
  var player = Player.new(), events = player.push(song.samples[..80_400])
  player.change(:lead(300))
  for lead_ms in [-1, 2001] { expect player.change(:lead(lead_ms)) fails :lead }
  events.append(player.push(song.samples[80_400..]))
  expect events == events_in(song, changes: [(80_400, :lead(300))])
}

test "a new warning lasts through a sustained silence and a seek" {
  var song = song_of(clicks, 120.0, 10.0), player = Player.new()
  song.silence(2.0)
  song.play(clicks, 120.0, 10.0)
  events = player.play(song, [(40_400, :lead(300))])
  [:found(_), :lost(lost), :found(found)] = notices_in(events) else panic("wrong notices")
  expect lost == Lost { position: 88_080, reason: :silence } and found.position == 124_000
  expect lands_on_beats(events, song, 16.0)
  expect player.predictor.seek(800_000) == :lost(Lost { position: 800_000, reason: :seek })

  var next = song_of(clicks, 120.0, 10.0)
  later = player.play(next)
  next.delay(800_000)
  expect expect_followed(later, next, 120.0) == 828_000
}

test "a change of warning keeps the hint, and the hits toward its quick start" {
  song = song_of(clicks, 120.0, 30.0)
  events = events_in(song, hint: 120.0, changes: [(6000, :lead(300))])
  expect expect_followed(events, song, 120.0) <= 12_800 and lands_on_beats(events, song, 2.0)
}

test "a change of warning neither shortens nor restarts a rival's wait" {
  song = clicks_by_turns(3000, 0.5, 0.3, 40.0)
  var player = Player.new(), events = player.push(song.samples[..160_000])
  player.change(:hint(80.0))
  events.append(player.push(song.samples[160_000..171_400]))
  player.change(:lead(200))
  events.append(player.push(song.samples[171_400..184_000]))
  expect tempos_in(events).all(bpm => bpm.is_near(160.0, 1.0))

  events.append(player.push(song.samples[184_000..]))
  expect notices_in(events) is [:found(_)] and lands_on_beats(events, song, 24.0)
  expect tempos_in(beats_after(events, 192_000 - frames(0.016))).all(bpm => bpm.is_near(80.0, 1.0))
}

test "a longer warning skips just the beats that are too near, and a shorter one repeats none" {
  var song = song_of(clicks, 120.0, 30.0)
  events = events_in(song, changes: [(80_400, :lead(2000)), (160_400, :lead(0))])
  song.beats.retain(click => not (80_400 < click < 96_400))
  expect expect_followed(events, song, 120.0) == 28_000
}

type DefaultBpm = Int where 60 <= it <= 200

// This sees only what a player would. Each beat's warning is checked as it's announced.
test "however the warning changes, a pulse is found as ever, and no hit has two beats" (
  sound: Sound,
  bpm: DefaultBpm,
  steps: LeadChanges,
  is_hinted: Bool,
) {
  set_time_limit(120s)
  song = pulse_of(sound, bpm)
  changes = steps
    .map(((percent, lead_ms)) => (song.samples.size * percent / 100, Change.lead(lead_ms)))
    .sorted_by(change => change.0)
  hint = if is_hinted { F64(bpm) } else { none }
  events = events_in(song, mono, hint, changes)
  expect notices_in(events) == notices_in(events_in(song, mono, hint))

  beats = beats_in(events)
  expect_none_between(beats, song.beats)
  for at in 1..beats.size {
    expect beats[at].position - beats[at - 1].position > song.beats[1] / 2
  }
}
