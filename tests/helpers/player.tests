// Plays songs to a predictor, and sees only what a real player would.

import /beats { Predictor }
import /core/announcer { Event }
import /core/music { Song, rate }
import /core/settings { Settings }

pub const mono = Settings.new(rate, 1)

// The gaps of the slowest tempos would be sustained silences by default.
pub const any_tempo = Settings { ..mono, slowest_bpm: 30, fastest_bpm: 300, silence_ms: 2100 }

// What a player can do between two pushes, with no event.
pub type Change = hint(F64) | withdraw_hint | lead(Int)

pub type Player {
  pub predictor: Predictor,
  sample_rate: Int,
  // The warning that was last asked for.
  lead_ms: Int,
}

pub fn Player.new(settings: Settings = mono) -> Player {
  Player {
    predictor: Predictor.new(settings),
    sample_rate: settings.sample_rate,
    lead_ms: settings.lead_ms,
  }
}

pub fn Player.change(edit self, change: Change) {
  match change {
    :hint(bpm) => @predictor.hint(bpm)
    :withdraw_hint => @predictor.withdraw_hint()
    :lead(lead_ms) => {
      @predictor.set_lead_ms(lead_ms)
      @lead_ms = lead_ms
    }
  }
}

// Expects every beat to have the warning that was last asked for, and up to 41 ms more.
pub fn Player.push(edit self, samples: [F32]) -> List<Event> {
  var events = List<Event>(), at = 0
  while at < samples.size {
    heard = @predictor.listen(samples[at..])
    at += heard.used
    event = heard.event else continue
    events.push(event)
    if event is :beat(beat) {
      ahead = beat.position - @predictor.position()
      expect @lead_ms * @sample_rate <= 1000 * ahead <= (@lead_ms + 41) * @sample_rate
    }
  }

  events
}

// Pushes the whole song, and makes each of these changes at its frame.
pub fn Player.play(edit self, song: Song, changes: [(Int, Change)] = []) -> List<Event> {
  var events = List<Event>(), at = 0
  for (frame, change) in changes {
    events.append(@push(song.samples[at..frame]))
    @change(change)
    at = frame
  }

  events + @push(song.samples[at..])
}

// Plays the song to a new predictor, which has any hint from the start.
pub fn events_in(
  song: Song,
  settings: Settings = mono,
  hint: F64? = none,
  changes: [(Int, Change)] = [],
) -> List<Event> {
  var player = Player.new(settings)
  if hint is some(bpm) { player.change(:hint(bpm)) }
  player.play(song, changes)
}
