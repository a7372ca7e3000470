import ./core/announcer { Beat, Lost }
import ./core/music {
  Shapeless, Song, cd_rate, clicks, frames, metronome, pulse_in_band, rate, rock,
}
import ./core/settings { Bpm }
import ./tests/helpers/events { beats_in, lands_on_beats, notices_in }
import ./tests/helpers/player { Player, any_tempo, events_in, mono }
import ./tests/helpers/songs { song_of }

test "beats land on a steady rhythm" {
  bpm = each(72.0, 100.0, 128.0, 141.0, 174.0)
  song = song_of(each(metronome, rock), bpm, 12.0)
  events = events_in(song)
  expect notices_in(events) is [:found(found)] and found.bpm.is_near(bpm, 1.0)
  expect lands_on_beats(events, song, 6.0)
  expect beats_in(events).last() is some(beat) and beat.confidence > 0.5
}

test "beats are neither early nor late on average, wherever in a hop the hits fall" {
  song = song_of(each(clicks, metronome), 127.0, 20.0)
  gap = song.beats[1]
  errors = beats_in(events_in(song)).map(beat => (beat.position + gap / 2) % gap - gap / 2)
  expect errors.size > 30 and (errors.sum() / errors.size).abs() <= frames(0.002)
}

test "syncopated kicks don't pull the tempo to four thirds of the beat's" {
  beats = beats_in(events_in(song_of("khhkshkhhhkhshhh", 105.0, 15.0)))
  expect beats.last() is some(beat) and beat.bpm.is_near(105.0, 1.0)
}

test "it makes no difference how the samples are cut into blocks" {
  song = song_of(rock, 120.0, 5.0)
  var stereo = List<F32>()
  for sample in song.samples { stereo.extend([sample, sample / 2.0]) }

  var whole = Player.new(Settings.new(rate, 2)), cut = copy whole, events = List<Event>()
  for block in stereo.chunks(each(1, 159, 161, 4097)) { events.append(cut.push(block)) }
  expect events.size > 2 and events == whole.push(stereo)
  expect cut.predictor.position() == song.samples.size
}

test "an empty block changes nothing" {
  var predictor = Predictor.new(mono)
  expect predictor.listen([]) == Heard { used: 0, event: none } and predictor.position() == 0
}

expect Predictor.new(Settings.new(0, 2)) fails :sample_rate

test "after a seek, the beats are those of a new predictor, counted from the new position" {
  var player = Player.new()
  _ = player.push(song_of(rock, 100.0, 7.0).samples + [0.5, 0.5, 0.5])
  position = each(0, 12_345, 1 << 50)
  expect player.predictor.seek(position) == :lost(Lost { position, reason: :seek })
  expect player.predictor.position() == position

  song = song_of(rock, 140.0, 7.0)
  fresh = beats_in(events_in(song)).map(beat => Beat { ..beat, position: beat.position + position })
  expect fresh.size > 5 and beats_in(player.play(song)) == fresh
}

test "a seek without a pulse has no notice" {
  var predictor = Predictor.new(mono)
  expect predictor.seek(100) is none
}

test "a seek in the middle of a frame begins a whole one" {
  var player = Player.new(Settings.new(rate, 2))
  _ = player.push([0.5])
  _ = player.predictor.seek(100)
  _ = player.push([0.5])
  expect player.predictor.position() == 100
}

test "a position that's out of range is refused" {
  var predictor = Predictor.new(mono)
  expect predictor.seek(each(-1, max_position + 1)) fails :out_of_range
  expect predictor.position() == 0
  _ = predictor.seek(max_position)
  expect predictor.listen([0.0]) fails :out_of_range
}

test "a band that slowly speeds up is followed" {
  var song = Song {}
  for beat in 0..80 { song.play_beat(rock, beat, 120.0 + F64(beat) * 0.04) }
  events = events_in(song)
  expect notices_in(events) is [:found(_)] and lands_on_beats(events, song, 6.0)
}

test "beats are found under hiss and a held chord" {
  var song = song_of(rock, 128.0, 12.0), hiss = Song {}, chord = Song {}
  hiss.hiss(12.5, 0.1)
  chord.chord(12.5, [110.0, 220.0, 330.0])
  for at in 0..song.samples.size { song.samples[at] += hiss.samples[at] + chord.samples[at] }
  expect lands_on_beats(events_in(song), song, 7.0)
}

test "a pulse that's in just one frequency band is followed" {
  var player = Player.new(Settings.new(cd_rate, 1))
  events = player.push(pulse_in_band(each(0..4), 10))
  expect notices_in(events) is [:found(found)] and found.bpm.is_near(120.0, 1.0)
  beats = beats_in(events).last_items(6)
  expect beats.size == 6
  for at, beat in beats {
    expect (beat.position - (15 + at) * cd_rate / 2).abs() <= cd_rate * 15 / 1000
  }
}

type Passage = drums(Bpm) | shapeless(Shapeless) | silence | odd_sample(F32) | seek(u32)
type Passages = List<Passage> where it.size <= 5

fn sound_of(passage: Passage) -> List<F32> {
  var song = Song {}
  match passage {
    :drums(bpm) => song.play(rock, F64(bpm), 6.0)
    :shapeless(sound) => song.add_shapeless(sound, 2.0)
    :silence => song.silence(2.0)
    :odd_sample(sample) => song.samples.push(sample)
    :seek(_) => {}
  }

  song.samples
}

// This sees only what a player would, so it doesn't rely on the state that the claims speak of.
test "any stream's events keep the rules" (passages: Passages, fastest_bpm: Bpm, lead_ms: u8) {
  var predictor = Predictor.new(Settings { ..mono, slowest_bpm: 30, fastest_bpm, lead_ms })
  var has_pulse = false, last_beat: Int? = none
  for passage in [Passage.drums(fastest_bpm)] + passages {
    if passage is :seek(position) {
      expect (predictor.seek(position) is not none) == has_pulse
      (has_pulse, last_beat) = (false, none)
    }

    for block in sound_of(passage).chunks(1) {
      event = predictor.listen(block).event else continue
      expect has_pulse == (event is not :found(_))
      has_pulse = event is not :lost(_)
      :beat(beat) = event else continue
      expect 0 <= (beat.position - predictor.position()) * 1000 / rate - lead_ms <= 41
      if last_beat is some(last) { expect (beat.position - last) * fastest_bpm >= 60 * rate }
      last_beat = beat.position
    }

    if passage is :silence { expect not has_pulse }
  }
}

// Mixes every event's position, tempo and confidence into one number.
fn fingerprint(events: [Event]) -> Int {
  var mixed = 0
  for event in events {
    (position, measures) = match event {
      :found(found) => (found.position, found.bpm)
      :beat(beat) => (beat.position, beat.bpm + beat.confidence)
      :lost(lost) => (lost.position, 0.0)
    }

    mixed = (31 * mixed + position + (1000.0 * measures).to_int_clamped()) % 1_000_000_007
  }

  mixed
}

// The numbers are from the last version that had no hints.
test "these streams with no hint keep their events" {
  (pattern, bpm, wanted) = each(
    (clicks, 60.0, 344612431),
    (clicks, 198.0, 707722339),
    (rock, 84.0, 703867134),
    ("khhkshkhhhkhshhh", 105.0, 203603763),
    ("k.hs.hk.ks.h", 170.0, 817524488),
  )

  var song = song_of(pattern, bpm, 12.0)
  song.play("s.s.", bpm, 24.0)
  song.add_shapeless(:random_notes, 12.0)
  song.play(rock, 0.8 * bpm, 10.0)
  song.silence(2.0)
  song.play(pattern, bpm, 8.0)
  expect fingerprint(events_in(song)) == wanted
}

// The numbers are from the last version whose warning couldn't be changed. The streams have the
// two things that depend on it, which are a quick start and a takeover near a passage's end.
test "these hinted streams keep their events, with a short or a long warning" {
  (bpm, lead_ms, takeover_ms, wanted) = each(
    (120.0, 0, 0, 24847488),
    (120.0, 2000, 0, 960488041),
    (180.0, 700, 4500, 776412576),
    (180.0, 2000, 4500, 9278317),
    (290.0, 1000, 3000, 90324792),
    (290.0, 2000, 3000, 49371213),
  )

  var song = song_of(clicks, bpm, 6.0)
  song.play(clicks, bpm / 2.0, 26.0)
  song.silence(2.5)
  song.play(rock, bpm, 8.0)
  settings = Settings { ..any_tempo, lead_ms, takeover_ms }
  expect fingerprint(events_in(song, settings, hint: bpm)) == wanted
}
