// Tests how a predictor takes samples and seeks. What it makes of the music is tested in tests/,
// which has a file for each rule or feature.

import ./core/announcer { Beat, Lost }
import ./core/music { Shapeless, Song, clicks, frames, rate, rock }
import ./core/settings { Bpm }
import ./tests/helpers/events { beats_in, notices_in }
import ./tests/helpers/player { Player, events_in, mono }
import ./tests/helpers/songs { song_of }

const not_a_number = F32(0.0 / 0.0)

type Stretch = drums(Bpm) | shapeless(Shapeless) | silence | odd_sample(F32) | seek(u32)
type Stretches = List<Stretch> where it.size <= 5

fn sound_of(stretch: Stretch) -> List<F32> {
  var song = Song {}
  match stretch {
    :drums(bpm) => song.play(rock, F64(bpm), 6.0)
    :shapeless(sound) => song.add_shapeless(sound, 2.0)
    :silence => song.silence(2.0)
    :odd_sample(sample) => song.samples.push(sample)
    :seek(_) => {}
  }

  song.samples
}

// This sees only what a player would, so it doesn't rely on the state that the claims speak of.
test "any stream's events keep the rules" (stretches: Stretches, fastest_bpm: Bpm, lead_ms: u8) {
  var predictor = Predictor.new(Settings { ..mono, slowest_bpm: 30, fastest_bpm, lead_ms })
  var has_pulse = false, last_beat: Int? = none
  for stretch in [Stretch.drums(fastest_bpm)] + stretches {
    if stretch is :seek(position) {
      expect (predictor.seek(position) is not none) == has_pulse
      (has_pulse, last_beat) = (false, none)
    }

    for block in sound_of(stretch).chunks(1) {
      event = predictor.listen(block).event else continue
      expect has_pulse == (event is not :found(_))
      has_pulse = event is not :lost(_)
      :beat(beat) = event else continue
      expect 0 <= (beat.position - predictor.position()) * 1000 / rate - lead_ms <= 41
      if last_beat is some(last) { expect (beat.position - last) * fastest_bpm >= 60 * rate }
      last_beat = beat.position
    }

    if stretch is :silence { expect not has_pulse }
  }
}

expect Predictor.new(Settings.new(0, 2)) fails :sample_rate

// --- Samples ---

test "it makes no difference how the samples are cut into blocks" {
  song = song_of(rock, 120.0, 5.0)
  var stereo = List<F32>()
  for sample in song.samples { stereo.extend([sample, sample / 2.0]) }

  var whole = Player.new(Settings.new(rate, 2)), cut = copy whole, events = List<Event>()
  for block in stereo.chunks(each(1, 159, 161, 4097)) { events.append(cut.push(block)) }
  expect events.size > 2 and events == whole.push(stereo)
  expect cut.predictor.position() == song.samples.size
}

test "an empty block changes nothing" {
  var predictor = Predictor.new(mono)
  expect predictor.listen([]) == Heard { used: 0, event: none } and predictor.position() == 0
}

test "samples that aren't finite are heard as zeros" {
  song = song_of(clicks, 120.0, 30.0)
  odd = each(not_a_number, F32.infinity(), -F32.infinity())
  damaged = Song { samples: song.samples.map(sample => if sample == 0.0 { odd } else { sample }) }
  events = events_in(song)
  expect events.size > 50 and events_in(damaged) == events
}

test "samples that aren't numbers make a sustained silence" {
  var song = song_of(clicks, 120.0, 10.0)
  song.samples.grow_by(frames(5.0), not_a_number)
  [:found(found), :lost(lost)] = notices_in(events_in(song)) else panic("wrong notices")
  expect found.position == 28_000 and found.bpm.is_near(120.0, 1.0)
  expect lost == Lost { position: 88_080, reason: :silence }
}

// --- Seeking ---

test "after a seek, the beats are those of a new predictor, counted from the new position" {
  var player = Player.new()
  _ = player.push(song_of(rock, 100.0, 7.0).samples + [0.5, 0.5, 0.5])
  position = each(0, 12_345, 1 << 50)
  expect player.predictor.seek(position) == :lost(Lost { position, reason: :seek })
  expect player.predictor.position() == position

  song = song_of(rock, 140.0, 7.0)
  fresh = beats_in(events_in(song)).map(beat => Beat { ..beat, position: beat.position + position })
  expect fresh.size > 5 and beats_in(player.play(song)) == fresh
}

test "a seek without a pulse has no notice" {
  var predictor = Predictor.new(mono)
  expect predictor.seek(100) is none
}

test "a seek in the middle of a frame begins a whole one" {
  var player = Player.new(Settings.new(rate, 2))
  _ = player.push([0.5])
  _ = player.predictor.seek(100)
  _ = player.push([0.5])
  expect player.predictor.position() == 100
}

test "a position that's out of range is refused" {
  var predictor = Predictor.new(mono)
  expect predictor.seek(each(-1, max_position + 1)) fails :out_of_range
  expect predictor.position() == 0
  _ = predictor.seek(max_position)
  expect predictor.listen([0.0]) fails :out_of_range
}
