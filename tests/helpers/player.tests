// Plays songs to a predictor, and sees only what a real player would.

import /beats { Predictor }
import /core/announcer { Event }
import /core/music { Song, rate, rock }
import /core/settings { LeadMs, Settings }
import ./songs { Percent, song_of }

pub const mono = Settings.new(rate, 1)

// The gaps of the slowest tempos would be sustained silences by default.
pub const any_tempo = Settings { ..mono, slowest_bpm: 30, fastest_bpm: 300, silence_ms: 2100 }

pub type ShortTakeover = Int where 0 <= it <= 10_000

// New warnings, each with how far into some stretch of a song it's asked for.
pub type LeadChanges = List<(Percent, LeadMs)> where it.size <= 4

// How far off a hint is, in tenths of a percent.
pub type HintError = Int where -30 <= it <= 30

pub fn hint_for(bpm: F64, error: HintError, settings: Settings = mono) -> F64 {
  (bpm * (1.0 + F64(error) / 1000.0)).clamp(F64(settings.slowest_bpm), F64(settings.fastest_bpm))
}

// What a player can do between two pushes, with no event.
pub type Change = hint(F64) | withdraw_hint | lead(Int)

pub type Player {
  pub predictor: Predictor,
  sample_rate: Int,
  // The warning that was last asked for.
  lead_ms: Int,
}

pub fn Player.new(settings: Settings = mono) -> Player {
  Player {
    predictor: Predictor.new(settings),
    sample_rate: settings.sample_rate,
    lead_ms: settings.lead_ms,
  }
}

pub fn Player.change(edit self, change: Change) {
  match change {
    :hint(bpm) => @predictor.hint(bpm)
    :withdraw_hint => @predictor.withdraw_hint()
    :lead(lead_ms) => {
      @predictor.set_lead_ms(lead_ms)
      @lead_ms = lead_ms
    }
  }
}

// Expects every beat to have the warning that was last asked for, and up to 41 ms more.
pub fn Player.push(edit self, samples: [F32]) -> List<Event> {
  var events = List<Event>(), at = 0
  while at < samples.size {
    heard = @predictor.listen(samples[at..])
    at += heard.used
    event = heard.event else continue
    events.push(event)
    if event is :beat(beat) {
      ahead = beat.position - @predictor.position()
      expect @lead_ms * @sample_rate <= 1000 * ahead <= (@lead_ms + 41) * @sample_rate
    }
  }

  events
}

// Pushes the whole song, and makes each of these changes at its frame.
pub fn Player.play(edit self, song: Song, changes: [(Int, Change)] = []) -> List<Event> {
  var events = List<Event>(), at = 0
  for (frame, change) in changes {
    events.append(@push(song.samples[at..frame]))
    @change(change)
    at = frame
  }

  events + @push(song.samples[at..])
}

// Plays the song to a new predictor, which has any hint from the start.
pub fn events_in(
  song: Song,
  settings: Settings = mono,
  hint: F64? = none,
  changes: [(Int, Change)] = [],
) -> List<Event> {
  var player = Player.new(settings)
  if hint is some(bpm) { player.change(:hint(bpm)) }
  player.play(song, changes)
}

// How a song comes to be heard. A rest and a seek are measured in percent of a beat, and a seek
// may land in the sound of a hit.
pub type Arrival = start | rest(Percent) | seek(Percent) | silence

// Returns the events from the song's arrival on, and the song as the stream has it.
pub fn arrive_by(
  arrival: Arrival,
  take song: Song,
  settings: Settings,
  hint: F64? = none,
) -> (List<Event>, Song) {
  var player = Player.new(settings), start = 0
  beat = song.beats[1]
  match arrival {
    :start => {}
    :rest(percent) => song.delay(beat * percent / 100)
    :seek(percent) => {
      _ = player.play(song_of(rock, 120.0, 4.0))
      start = beat * percent / 100
      _ = player.predictor.seek(start)
    }
    :silence => {
      var earlier = song_of(rock, 120.0, 4.0)
      earlier.silence(F64(settings.silence_ms) / 1000.0)
      _ = player.play(earlier)
      start = player.predictor.position()
      song.delay(start)
    }
  }

  if hint is some(bpm) { player.change(:hint(bpm)) }
  song.beats.retain(position => position >= start)
  (player.push(song.samples[start..]), song)
}
