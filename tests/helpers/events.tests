// Reads a stream's events, and compares them with the song that was played.

import /core/announcer { Beat, Event }
import /core/music { Song, frames, rate }
import /core/settings { Bpm, Settings }

pub fn beats_in(events: [Event]) -> List<Beat> {
  events.filter_map(event => if event is :beat(beat) { beat } else { none })
}

// Returns the beats that no "lost" made void.
pub fn standing_beats(events: [Event]) -> List<Beat> {
  var beats = List<Beat>()
  for event in events {
    if event is :beat(beat) { beats.push(beat) }
    if event is :lost(lost) { beats.retain(beat => beat.position <= lost.position) }
  }

  beats
}

pub fn beats_after(events: [Event], position: Int) -> List<Event> {
  events.filter(event => event is :beat(beat) and beat.position > position)
}

pub fn notices_in(events: [Event]) -> List<Event> { events.filter(event => event is not :beat(_)) }

pub fn tempos_in(events: [Event]) -> List<F64> {
  events.filter_map(event => match event {
    :found(found) => found.bpm
    :beat(beat) => beat.bpm
    :lost(_) => none
  })
}

pub fn first_beat_at(bpm: F64, events: [Event]) -> Int {
  beat = beats_in(events).first_where(beat => beat.bpm.is_near(bpm, 2.0)) else panic("no such beat")
  beat.position
}

// Whether the song's beats from this time on were each announced to within 15 ms, and no others.
pub fn lands_on_beats(events: [Event], song: Song, from_seconds: F64, put_off: F64 = 0.0) -> Bool {
  tolerance = frames(0.015 + put_off)
  wanted = song.beats.filter(position => position >= frames(from_seconds))
  announced = beats_in(events)
    .map(beat => beat.position)
    .filter(position => wanted[0] - tolerance <= position < song.samples.size - tolerance)

  announced.size == wanted.size
    and every at in 0..wanted.size { (announced[at] - wanted[at]).abs() <= tolerance }
}

// Expects one "found" at this tempo and no "lost", and then a beat on each of the song's and
// nowhere else. Returns where the pulse was found.
pub fn expect_followed(events: [Event], song: Song, bpm: F64) -> Int {
  [:found(found)] = notices_in(events) else panic("wrong notices")
  expect found.bpm.is_near(bpm, 1.0)
  first = beats_in(events).first() else panic("no beats")
  expect lands_on_beats(events, song, F64(first.position) / F64(rate) - 0.015)
  found.position
}

// Expects a beat on each hit from the first beat on, and no others. By NOTES.md, a tempo within 4%
// is the same one, and a beat that's due just after the "found" may be put off by 20 ms.
pub fn expect_beats_on_hits(events: [Event], song: Song, bpm: Bpm) {
  beats = beats_in(events)
  expect beats.size > 3 and beats.all(beat => beat.bpm.is_near(F64(bpm), 0.04 * F64(bpm)))
  expect lands_on_beats(events, song, F64(beats[0].position) / F64(rate) - 0.035, put_off: 0.02)
}

// Expects no beat between two of these hits. One within a quarter of a gap of either isn't.
pub fn expect_none_between(beats: [Beat], hits: [Int]) {
  for at in 1..hits.size {
    quarter = (hits[at] - hits[at - 1]) / 4
    expect beats.filter(beat => hits[at - 1] + quarter < beat.position < hits[at] - quarter) == []
  }
}

// Near the fastest tempo, beats can't catch up after one was put off, so NOTES.md has one dropped.
pub fn without_dropped_beat(take song: Song, events: [Event], settings: Settings) -> Song {
  gap = song.beats[1] - song.beats[0]
  if gap > frames(60.0 / F64(settings.fastest_bpm) + 0.005) { return song }

  beats = beats_in(events)
  dropped = song.beats.find_where(hit => {
    hit > beats[0].position and beats.all(beat => (beat.position - hit).abs() > gap / 2)
  })

  if dropped is some(at) { _ = song.beats.remove(at) }
  song
}
