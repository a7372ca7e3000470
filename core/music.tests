// Makes music for the tests, with beats at known positions.

import math { tau }
import random

// The lowest rate that's allowed keeps the tests quick.
pub const rate = 8000

pub fn frames(seconds: F64) -> Size {
  (seconds * F64(rate)).round().to_int(0, 1 << 40) else panic("a time in a test is out of range")
}

// A bar of four beats has a letter for each step: k is a kick, s a snare, h a hi-hat, n a piano
// note, c a click of one sample, and a dot is a rest.
pub const clicks = "cccc"
pub const metronome = "ssss"
pub const rock = "khshkhsh"

pub data Song { samples: List<F32> = [], beats: List<Int> = [], rng: random.Rng = random.new(1) }

pub fn Song.silence(edit self, seconds: F64) { @samples.grow_by(frames(seconds), 0.0) }

// Moves the song to where it is in a stream that played it from this frame.
pub fn Song.delay(edit self, start: Size) {
  @samples = List.filled(start, F32(0.0)) + @samples
  for edit position in @beats { position += start }
}

pub fn Song.hiss(edit self, seconds: F64, level: F64) {
  for _ in 0..frames(seconds) { @samples.push(F32(level * @noise())) }
}

// Adds noise that's mostly below 100 Hz, whose level flutters much more than hiss's does.
pub fn Song.rumble(edit self, seconds: F64) {
  var sample = 0.0
  for _ in 0..frames(seconds) {
    sample = 0.99 * sample + 0.02 * @noise()
    @samples.push(F32(sample))
  }
}

pub fn Song.chord(edit self, seconds: F64, pitches_hz: [F64]) {
  for at in 0..frames(seconds) {
    @samples.push(F32(pitches_hz.sum(hz => 0.2 * (tau * hz * F64(at) / F64(rate)).sin())))
  }
}

// The shapes that a synthesizer's wave can have.
pub type Wave = sine | organ | square | sawtooth | buzz

// Returns how loud the harmonic is that has this many times the note's pitch.
fn Wave.level_of(self, harmonic: Int) -> F64 {
  match self {
    :sine => if harmonic == 1 { 0.3 } else { 0.0 }
    :organ => if harmonic <= 3 { 0.3 / F64(harmonic) } else { 0.0 }
    :square => if harmonic % 2 == 1 { 0.3 / F64(harmonic) } else { 0.0 }
    :sawtooth => 0.3 / F64(harmonic)
    :buzz => 0.01
  }
}

// Holds a note at an even level. It starts and stops with no fade.
pub fn Song.hold(edit self, wave: Wave, pitch_hz: F64, seconds: F64) {
  start = @samples.size
  @silence(seconds)
  for harmonic in 1..=(0.45 * F64(rate) / pitch_hz).to_int_clamped(1, 80) {
    level = wave.level_of(harmonic)
    if level == 0.0 { continue }
    for at, edit sample in @samples[start..] {
      sample += F32(level * (tau * F64(harmonic) * pitch_hz * F64(at) / F64(rate)).sin())
    }
  }
}

// Adds a 440 Hz sine at this level to the song, from a frame to its end.
pub fn Song.add_hum(edit self, level: F64, start: Size = 0) {
  for at, edit sample in @samples[start..] {
    sample += F32(level * (tau * 440.0 * F64(at) / F64(rate)).sin())
  }
}

// Holds a note that's much softer than a click, but far from silent.
pub fn Song.hold_soft_note(edit self, seconds: F64) {
  start = @samples.size
  @silence(seconds)
  @add_hum(0.1, start)
}

// Puts a click, which is one sample, at each of these frames.
pub fn Song.add_clicks(edit self, positions: [Int], level: F32 = 0.5) {
  for position in positions { @samples[position] = level }
}

// Sounds that have no rhythm.
pub type Shapeless = hiss | chord | random_notes

pub fn Song.add_shapeless(edit self, sound: Shapeless, seconds: F64) {
  end = @samples.size + frames(seconds)
  match sound {
    :hiss => @hiss(seconds, 0.3)
    :chord => @chord(seconds, [130.8, 164.8, 196.0])
    :random_notes => while @samples.size < end { @hit('n', 0.05 + 0.6 * @rng.float()) }
  }
}

// Plays as many whole beats of the pattern as fit in the time.
pub fn Song.play(edit self, pattern: Str, bpm: F64, seconds: F64) {
  for beat in 0..frames(seconds) / frames(60.0 / bpm) { @play_beat(pattern, beat, bpm) }
}

pub fn Song.play_beat(edit self, pattern: Str, beat: Size, bpm: F64) {
  @beats.push(@samples.size)
  steps = pattern.size / 4
  for step in 0..steps {
    @hit(pattern[beat % 4 * steps + step], 60.0 / bpm / F64(steps))
  }
}

pub fn Song.hit(edit self, letter: u8, seconds: F64) {
  start = @samples.size
  pitch_hz = 200.0 + 400.0 * @rng.float()
  for at in 0..frames(seconds) {
    t = F64(at) / F64(rate)
    sample = match letter {
      'k' => 0.7 * (tau * (55.0 * t - 2.0 * (-40.0 * t).exp() + 2.0)).sin() * (-20.0 * t).exp()
      's' => (0.4 * @noise() + 0.3 * (tau * 190.0 * t).sin()) * (-30.0 * t).exp()
      'h' => 0.1 * @noise() * (tau * 3400.0 * t).sin() * (-60.0 * t).exp()
      'n' => 0.3 * (tau * pitch_hz * t).sin() * (-8.0 * t).exp()
      else => 0.0
    }

    @samples.push(F32(sample))
  }

  if letter == 'c' { @add_clicks([start]) }
}

fn Song.noise(edit self) -> F64 { 2.0 * @rng.float() - 1.0 }

// The highest band only has room for a pitch of its own at a rate like this.
pub const cd_rate = 44_100

// There's a pitch in the middle of each frequency band.
pub const band_pitches_hz = [50.0, 320.0, 1400.0, 10_000.0]

// Returns mono samples at the CD rate. One band has a note every half second after the start, and
// each of the others holds a softer one, so only that band can hear the pulse.
pub fn pulse_in_band(band: Size, seconds: Size) -> List<F32> {
  List.filled_by(seconds * cd_rate, at => {
    t = F64(at) / F64(cd_rate)
    into_note = F64(at % (cd_rate / 2)) / F64(cd_rate)

    // A sharper attack or ending would be a click in every band.
    swell = if t < 0.5 { 0.0 } else { min(into_note / 0.01, 1.0 - into_note / 0.3).clamp(0.0, 1.0) }
    var sample = 0.0
    for other, hz in band_pitches_hz {
      sample += (tau * hz * t).sin() * if other == band { 0.4 * swell } else { 0.1 }
    }

    F32(sample)
  })
}
