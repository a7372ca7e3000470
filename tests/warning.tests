// The warning can change during a song, and nothing else does. In every test, Player checks the
// warning of each beat as it's announced.

import /core/announcer { Lost }
import /core/music { clicks, frames }
import /core/settings { Settings }
import ./helpers/events {
  beats_after, beats_in, expect_followed, expect_none_between, lands_on_beats, notices_in,
  tempos_in,
}
import ./helpers/player { Change, LeadChanges, Player, events_in, mono }
import ./helpers/songs { Sound, clicks_by_turns, pulse_of, song_of }

type DefaultBpm = Int where 60 <= it <= 200

test "a longer or shorter warning takes effect at once, and the pulse carries on" {
  (lead_ms, later_ms) = each((100, 300), (300, 0))
  song = song_of(clicks, 120.0, 30.0)
  events = events_in(song, Settings { ..mono, lead_ms }, changes: [(80_400, :lead(later_ms))])
  expect expect_followed(events, song, 120.0) == 28_000 and lands_on_beats(events, song, 4.0)
}

test "a warning that's changed before the pulse is found is as good as a setting" {
  song = song_of(clicks, 120.0, 30.0)
  expect events_in(song, changes: [(each(0, 8000), :lead(2000))])
    == events_in(song, Settings { ..mono, lead_ms: 2000 })
}

test "giving the warning that's in use changes nothing" {
  song = song_of(clicks, 120.0, 30.0)
  changes = List.filled_by(song.samples.size / 512, block => (512 * (block + 1), Change.lead(100)))
  expect events_in(song, changes: changes) == events_in(song)
}

test "a warning that's out of range is refused, and changes nothing" {
  song = song_of(clicks, 120.0, 30.0)
  var player = Player.new(), events = player.push(song.samples[..80_400])
  player.change(:lead(300))
  for lead_ms in [-1, 2001] { expect player.change(:lead(lead_ms)) fails :lead }
  events.append(player.push(song.samples[80_400..]))
  expect events == events_in(song, changes: [(80_400, :lead(300))])
}

test "a new warning lasts through a sustained silence and a seek" {
  var song = song_of(clicks, 120.0, 10.0), player = Player.new()
  song.silence(2.0)
  song.play(clicks, 120.0, 10.0)
  events = player.play(song, [(40_400, :lead(300))])
  [:found(_), :lost(lost), :found(found)] = notices_in(events) else panic("wrong notices")
  expect lost == Lost { position: 88_080, reason: :silence } and found.position == 124_000
  expect lands_on_beats(events, song, 16.0)
  expect player.predictor.seek(800_000) == :lost(Lost { position: 800_000, reason: :seek })

  var next = song_of(clicks, 120.0, 10.0)
  later = player.play(next)
  next.delay(800_000)
  expect expect_followed(later, next, 120.0) == 828_000
}

test "a change of warning keeps the hint, and the hits toward its quick start" {
  song = song_of(clicks, 120.0, 30.0)
  events = events_in(song, hint: 120.0, changes: [(6000, :lead(300))])
  expect expect_followed(events, song, 120.0) <= 12_800 and lands_on_beats(events, song, 2.0)
}

test "a change of warning neither shortens nor restarts a rival's wait" {
  song = clicks_by_turns(3000, 0.5, 0.3, 40.0)
  var player = Player.new(), events = player.push(song.samples[..160_000])
  player.change(:hint(80.0))
  events.append(player.push(song.samples[160_000..171_400]))
  player.change(:lead(200))
  events.append(player.push(song.samples[171_400..184_000]))
  expect tempos_in(events).all(bpm => bpm.is_near(160.0, 1.0))

  events.append(player.push(song.samples[184_000..]))
  expect notices_in(events) is [:found(_)] and lands_on_beats(events, song, 24.0)
  expect tempos_in(beats_after(events, 192_000 - frames(0.016))).all(bpm => bpm.is_near(80.0, 1.0))
}

test "a longer warning skips just the beats that are too near, and a shorter one repeats none" {
  var song = song_of(clicks, 120.0, 30.0)
  events = events_in(song, changes: [(80_400, :lead(2000)), (160_400, :lead(0))])
  song.beats.retain(click => not (80_400 < click < 96_400))
  expect expect_followed(events, song, 120.0) == 28_000
}

test "however the warning changes, a pulse is found as ever, and no hit has two beats" (
  sound: Sound,
  bpm: DefaultBpm,
  steps: LeadChanges,
  is_hinted: Bool,
) {
  set_time_limit(120s)
  song = pulse_of(sound, bpm)
  changes = steps
    .map(((percent, lead_ms)) => (song.samples.size * percent / 100, Change.lead(lead_ms)))
    .sorted_by(change => change.0)
  hint = if is_hinted { F64(bpm) } else { none }
  events = events_in(song, mono, hint, changes)
  expect notices_in(events) == notices_in(events_in(song, mono, hint))

  beats = beats_in(events)
  expect_none_between(beats, song.beats)
  for at in 1..beats.size {
    expect beats[at].position - beats[at - 1].position > song.beats[1] / 2
  }
}
