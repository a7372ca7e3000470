# Live Beat Predictor

This library lets a C++ music player move its artwork in time with the song. You push decoded samples,
and it announces each beat slightly before it happens, so that an animation can land on it. It also says
when it finds or loses the pulse, which is the music's steady beat, so that the artwork can settle down
when the rhythm stops. Playback and drawing stay with the player.

The order, spacing and warning of its beats are [proved](#whats-proved) for all sound, and so is that it
can't crash, hang or allocate as it listens. That it hears music rightly is
[only tested](#whats-only-tested). **It has only been tried on synthesized music.** Listen to it on real
songs before you ship.

## A first program
This pushes five seconds of clicks, and prints each beat as it's announced.

```cpp
#include <cstdio>
#include <vector>

#include "beat_predictor.hpp"

int main() {
  // Five seconds of mono sound, with a click every half second.
  const int rate = 44100;
  std::vector<float> samples(5 * rate);
  for (std::size_t at = 0; at < samples.size(); at += rate / 2) samples[at] = 0.5f;

  beats::Predictor predictor(beats::default_settings(rate, 1));
  predictor.push(samples.data(), samples.size(), [&](const beats::Event& event) {
    if (auto* beat = std::get_if<beats::Beat>(&event)) {
      std::printf("beat at %.2f s, %.0f BPM\n", double(beat->position) / rate, beat->bpm);
    }
  });
}
```

Save it as first.cpp in this folder. Then build the library and the program, and run it:

```sh
stet build --lib c beats.stet -o dist/c
c++ -std=c++17 -O2 -Ihosts/cpp -Idist/c first.cpp dist/c/libbeats.a -pthread -o dist/first
dist/first
```

The library listens for 3.5 s before it's sure of the pulse, so the program prints:

```text
beat at 4.00 s, 120 BPM
beat at 4.50 s, 120 BPM
beat at 5.00 s, 120 BPM
```

For the library that you ship, run `stet release` in place of `stet build`. That takes a few minutes,
since it first proves the claims and runs the tests.

## Events and settings
A position counts frames (one sample for each channel) from the start of the song. There are three kinds
of event. `Found` and `Lost` are called notices, and a beat that a `Lost` tells you to drop is void.

| Event | It has | It means |
|-|-|-|
| `Found` | position, bpm | Beats will follow. |
| `Beat` | position, bpm, confidence from 0 to 1 | A beat is coming at that position. |
| `Lost` | position, reason (`no_rhythm`, `silence` or `seek`) | Drop the beats after that position, and settle down. |

To choose a setting, edit what `default_settings` returns. One that's out of range makes the
constructor throw `std::invalid_argument`. Only `lead_ms` can be changed afterwards.

| Setting | Default | Range | What it is |
|-|-|-|-|
| `sample_rate` | | 8,000 to 768,000 | Frames a second |
| `channels` | | 1 to 32 | |
| `slowest_bpm`, `fastest_bpm` | 60, 200 | 30 to 300 | The allowed tempos |
| `lead_ms` | 100 | 0 to 2,000 | The least warning of a beat, counted from `position()` as it's announced |
| `takeover_ms` | 3,000 | from 0 | How long a rival tempo has to lead |
| `silence_ms` | 1,500 | from 1 | How long a silence (below -60 dB) has to last to stop the beats |

## In a player
This class queues the beats until playback reaches them. It also handles seeks, and gives the tempo in a
song's tag as a [hint](#tempo-hints).

```cpp
#include <deque>

#include "beat_predictor.hpp"

class Artwork {
 public:
  // Samples are interleaved floats from -1 to 1, in blocks of any size.
  void on_decoded(const float* samples, std::size_t count) { predictor_.push(samples, count, *this); }

  // Call this for a jump to another song, and then `hint`. Beats can still be waiting to be played
  // after the pulse was lost, and then no Lost voids them.
  void on_seek(std::int64_t frame) {
    predictor_.seek(frame, *this);
    coming_.clear();
    hint(0);
  }

  // Call this as a song starts, with its tag's tempo. A tag may be missing (0) or out of range.
  void hint(double tag_bpm) {
    tag_bpm_ = settings_.slowest_bpm <= tag_bpm && tag_bpm <= settings_.fastest_bpm ? tag_bpm : 0;
    reported_bpm_ = 0;
    give_hint();
  }

  // A seek clears the hint, so this gives it again.
  void on_seek_within_song(std::int64_t frame) {
    predictor_.seek(frame, *this);
    coming_.clear();
    give_hint();
  }

  // Call this between the samples of two songs, with or without a gap. A seek to where the stream
  // already is forgets the old tempo, and keeps the old song's waiting beats. Positions go on counting.
  void on_next_song(double tag_bpm) {
    predictor_.seek(predictor_.position(), *this);
    hint(tag_bpm);
  }

  // Call this when the artwork or the listener's output changes. Waiting beats are still good.
  void set_warning(std::int64_t lead_ms) { predictor_.set_lead_ms(lead_ms); }

  void operator()(const beats::Event& event) {
    if (auto* found = std::get_if<beats::Found>(&event)) reported_bpm_ = found->bpm;
    if (auto* beat = std::get_if<beats::Beat>(&event)) {
      coming_.push_back(*beat);
      reported_bpm_ = beat->bpm;
    }
    if (auto* lost = std::get_if<beats::Lost>(&event)) {
      while (!coming_.empty() && coming_.back().position > lost->position) coming_.pop_back();
    }
  }

  // Call this as you draw. It returns how hard to pulse, which is 0 between beats.
  double pulse(std::int64_t playing_frame) {
    double strength = 0;
    for (; !coming_.empty() && coming_.front().position <= playing_frame; coming_.pop_front()) {
      strength = coming_.front().confidence;
    }
    return strength;
  }

 private:
  void give_hint() {
    const double bpm = tag_bpm_ != 0 ? tag_bpm_ : reported_bpm_;
    if (bpm != 0) predictor_.hint(bpm); else predictor_.withdraw_hint();
  }

  const beats::Settings settings_ = beats::default_settings(44100, 2);
  beats::Predictor predictor_{settings_};
  std::deque<beats::Beat> coming_;
  double tag_bpm_ = 0, reported_bpm_ = 0;  // Each is 0 if this song has none.
};
```

**Drop all waiting beats whenever you seek,** since a seek only gives a `Lost` if there's a pulse to
lose. Events come on the thread that pushes. A Predictor, like this Artwork, is for one thread at a
time, so if you draw on another, pass the events and your seeks over in one queue.

A song's hint is its own tag, if that's an allowed tempo, and any other song starts with none. A seek
within such a song hands back the tempo that was last reported for it. **That can be wrong:** a seek
out of a half-time intro leaves the rest of the song at half speed.

## Trying a song
Once the library is built, you can build and run the demo:

    c++ -std=c++17 -O2 -Idist/c hosts/cpp/demo.cpp dist/c/libbeats.a -pthread -o dist/demo
    dist/demo

The demo plays itself a drum loop, with a seek and a silence, and begins:

       3.50 s  found the pulse, 120 BPM
       3.89 s  beat at 4.003 s, confidence 0.83
       4.39 s  beat at 4.503 s, confidence 0.85

To try a song, decode it to raw 32-bit floats, and give the sample rate and the number of channels:
`dist/demo 44100 2 < song.f32`. To hint at its tempo, add that: `dist/demo 44100 2 117.5 < song.f32`.

## What to expect
A hit is a sudden rise in the sound, such as a drum stroke or the start of a note. An even pulse is a row
of evenly spaced hits with nothing between them, and an offbeat is halfway between two beats.

### In every player
- With no hint, a clear beat is found about 3.5 s after the start or a seek, and a faint one can take
  10 s or more.
- If the rhythm stops but the sound goes on, confidence falls, and the pulse is lost within about 3 s.
- After a sudden change of tempo, the pulse is usually lost, and found at the new one 7 to 9 s later.
  If the new one is an even pulse, the old beats stop falling between its hits at the seventh, whatever
  the warning. That can take a `Lost`, even for a small change, and it may come only just before a
  beat that it makes void. With a long warning, the gap until the next beat is then about as long.
- The notices can flicker at a change of tempo, with several of `Lost` and `Found` in a second.
- A slow song with busy cymbals may be followed at double speed, and a very fast one with strong
  accents at half. Give a hint or narrow the allowed tempos to settle that.
- **Where the beat lies is a guess, and the louder hits win.** If those halfway between the beats are
  steadily half as loud again, the beats are on them by the twenty-fourth. So music whose offbeats are
  meant to be the louder is followed on its offbeats. Equal hits, or one bar of loud offbeats, move
  nothing, but for the [limits below](#offbeats-and-syncopation).
- The longer `lead_ms` is, the further off a beat can be while the tempo drifts. A pulse that speeds
  up briskly, by 2 BPM a second, can have no beats for long, or misplaced ones with a long warning.
- An hour of CD audio took about 10 s of one core. A Predictor is 36 KB, and has no other memory.

### Half-time and double-time passages
- A song that drops to half time after its pulse was found resists flipping, and keeps its beats
  between the hits. So does a next song at half its tempo, unless a seek or a silence comes first.
  **A half-time passage ends at its twentieth even hit,** which leaves room for eight bars. The pulse
  is then lost until the slower tempo has led for `takeover_ms`. There's no such limit if something
  is played between the hits, or if they're slower than is allowed. **A hit that's left out or added
  starts the count again,** so a calm song with a rest every few bars can stay at double speed. If that
  happens while the slower tempo waits, the old one can come back for another passage, even after a
  long break.
- **Once the pulse has been lost for 10 s, nothing is a half-time passage of the old tempo.** Even
  hits at half of it get no beats until their own tempo has led for `takeover_ms`.
- A double-time passage has no end. Clicks at 180 BPM after a song at 90 keep a beat on every other one.

### Offbeats and syncopation
- Heavy syncopation can put the beats on the offbeats, or now and then at 4/3 of the tempo.
- Among hits that are about as loud, the beats go to those that are much more sudden. So equally loud
  notes that ring into each other can swap the beats by chance.
- From about 175 BPM, offbeats that are nearly as loud as the beats can give two thirds of the tempo.

### Slow or sparse music
- Evenly spaced hits with nothing between them are followed at their own tempo, if it's allowed. Below
  about 70 BPM it usually waits for the seventh hit, to be sure. If they're slower than is allowed,
  they may be followed at double speed.
- A rest or a late hit doesn't double a slow pulse. Beats only begin at double the speed of slow hits
  once two sounds have come one such beat apart, or if the hits are slower than is allowed. So a sparse
  song that never plays two may be followed at half speed, even with a hint. Loosely timed hits within
  about 2 BPM of `slowest_bpm` can be taken for either allowed or too slow.
- Uneven slow hits don't hold back the tempo that the beats last had, until a seek or a sustained
  silence has it forgotten.
- A faint sound between slow hits counts as a hit, so from 60 to about 70 BPM the beats can be at
  double speed. A rumble at -30 dB is enough, and so is a low note that's cut off over other sound.
  Hiss can pass for a hit too.
- Fast music that opens by playing only every other beat is just like a slow pulse. It waits for its
  first hit in between, or is found at the slow tempo. The same goes after 10 s with no pulse.

### Held notes, hiss and faint playing
- A pulse is never found when nothing has been played for more than two of its beats. Rises that are
  far fainter than the last few seconds' don't count, so after a sudden drop of 20 dB or more, it can
  take a few seconds longer to come back.
- Hiss can pass for playing if it's about as loud as the hits were. Softer hiss can too, after a few
  very fast notes that ring into each other.
- A close chord whose root is under about 85 Hz throbs, and that can pass for a pulse, with a
  confidence of up to about 0.6. A held note on two detuned voices throbs too, and can get a pulse.
- Repeats of one pitch at one level need a rest of 80 ms between them, to be sure of being found in
  time. A 440 Hz tone at 120 BPM is still in time with 70 ms, is found after 6 to 8 s with 60 or
  50 ms, and is never found with 40 ms.

### The ends of the allowed tempos
- A song at just `fastest_bpm` misses a beat now and then, since beats can't come any closer to catch
  up. So leave some room.
- A song outside a narrow range of tempos can be followed at two thirds of its speed, with half its
  beats between the hits. With 100 to 140 allowed, clicks at 150 BPM are followed at 100.
- Below 40 BPM, set `silence_ms` above the slowest beat. By default each gap is a sustained silence,
  and there are no beats.

## Changing the warning
Call `set_lead_ms(lead_ms)` between any two pushes. Every beat that's announced afterwards has the new
warning. The call gives no event and doesn't allocate, and the pulse, its tempo, a rival's wait and any
hint all carry on. The new value lasts through lost pulses, silences and seeks. One that isn't from 0
to 2,000 throws `std::invalid_argument`, as the constructor does, and changes nothing.

- **Keep the beats that are waiting.** They stand until a `Lost` or a seek makes them void, as ever.
- **A longer warning skips the beats that are already too near for it,** unless they were announced
  before the change. Going from 100 to 300 leaves 200 ms with no beats, which costs one at most, and
  going to 2,000 leaves 1.9 s. A beat that's short by up to 20 ms is put off instead.
- **A shorter warning skips and repeats nothing.** Beats go on from the last one that was announced, so
  there may be no event for up to 2 s longer. That's so even if a `Lost` has since made that one void.
- **Just after a hint's quick start, past about 230 BPM,** a change to a warning near 2,000 can skip up
  to about 1 s more. The first few hits can't place a beat so far ahead, so it waits for more.

## Tempo hints
If you know the tempo to within 3%, call `hint(bpm)` between any two pushes. It replaces any earlier
hint, and sound that was already heard still counts. It lasts through lost pulses and silences, until
`withdraw_hint()` or a seek, so **give it after the seek.** Giving or withdrawing a hint has no event.
One that isn't a number from `slowest_bpm` to `fastest_bpm` throws `std::invalid_argument`, and changes
nothing. A tempo that was reported is always accepted. The sound still decides where the beats fall,
and what tempo is reported.

This was measured on 1,500 synthesized stretches of 12 s, in 15 styles. Half were from a song's start
and half after a seek, and each hint was up to 3% off. Eight styles were clear drums, with a strong
hit on each beat and lighter sounds between. Seven were syncopated or sparse. A beat counts as on the
music's if it's within 30 ms.

| | Clear drums | With a hint | Syncopated or sparse | With a hint |
|-|-:|-:|-:|-:|
| Median time to find the pulse | 3.5 s | 2.3 s | 3.5 s | 3.5 s |
| Found at their tempo by the sixth beat | 9% | 99% | 0% | 16% |
| The music's beats that were caught | 69% | 79% | 58% | 60% |
| Announced beats that were on the music's | 93.6% | 99.7% | 80% | 88% |
| Ended at the wrong speed | 9% | 0% | 14% | 0% |

- **A quick start.** After the start, a seek or a sustained silence, an even pulse at the hinted tempo
  is found within 100 ms of its fourth hit. So few hits can put the first tempo up to 2% out. Music
  with a weak or missing beat takes about as long as with no hint, and so do hits that barely rise
  over other sound. So does a pulse past about 240 BPM if `lead_ms` is near 2,000.
- **Half or double.** The hint settles it, though double speed needs some sound halfway between the
  beats, and can take 10 s or more if that's faint. An even pulse at double the hint has a beat on
  every other hit, though past 300 hits a minute long notes can blur. One that's slower than the hint
  has its own tempo.
- **A wrong hint** costs at most 1 s, if the sound doesn't bear it out. **Busy music may bear out a
  simple ratio,** such as 2/3, 4/3 or 3 times its tempo, and can then stay there for as long as the
  hint does. That happened with 5 of about 10,000 hints that were drawn at random.
- **During a song,** a hint only helps its tempo to lead, and that waits for `takeover_ms`. It doesn't
  keep a pulse going, or start or lengthen a half-time passage.
- **If a hint has a slow song followed at double speed,** and the sounds between its beats then stop,
  that's a half-time passage, since the beats had that tempo and the sound bore it out. So beats fall
  between the hits up to the twentieth, where with no hint there would be none.

## What's proved
These hold for all samples, settings, hints, changes of warning and block sizes.

**Events**
- From one seek to the next, beats are strictly increasing, and never closer than the fastest allowed tempo.
- When a beat is announced, it's ahead of `position()` by at least `lead_ms`, and by at most 41 ms more.
  That can be partway through a block, so by the time `push` returns, it may be up to a block nearer.
- `Found` and `Lost` take turns, and beats only come between them. Both have the stream's position,
  and a `Lost` blames a silence or a seek just when there was one.

**Tempo**
- A `Found` or a `Beat` reports the tempo that's in use, which is from `slowest_bpm` to `fastest_bpm`.
- A beat is a whole number of beats at that tempo (to within 0.1%) after the last one that was heard,
  or up to 20 ms later. Working out where that was heard is only tested, and it's done again every
  10 ms. So it's only tested that beats keep coming after a `Found`, and come evenly.
- While there's a pulse, a beat that's due is announced, unless it's too close to the one before. The
  one exception is the first 3 s after a hint's quick start, if the warning has been made longer since.
- From the first `Found` on, the tempo only jumps to a rival that has led (to within 4%) for all of
  `takeover_ms`. Otherwise it moves in steps of at most 0.05%. A seek or a sustained silence forgets
  the tempo, and starts that again. Which guess leads is only tested, and so is taking just one step
  in each 10 ms when blocks are shorter than that.

**Even pulses**

These are about the hits as the library noticed them. Noticing and counting them is only tested. So is
judging whether fewer than seven are even, and whether they're all that's been heard.
- While the last seven hits are evenly spaced at an allowed tempo, and the next isn't overdue, no beat
  is left standing in the middle half of the gap after the latest. That's so at the end of each 10 ms,
  whenever the beat was announced, and with whatever warning.
- Each new beat is then also near where a hit is expected. "Near" is within a quarter of a gap, plus
  25 ms and 5% of how far ahead the beat is, so with a long warning that says little.
- The exception is when the beats have twice the hits' tempo, until the twentieth hit. That's meant
  for a half-time passage, but **it isn't proved that the music was ever that fast.** A slow pulse
  that was found at double speed by mistake is excepted too.
- Once the pulse has been lost for 10 s, the old tempo isn't found while the last three or more hits
  are even, and at an allowed tempo that's half of it.
- The first `Found` is at most about 4% faster than even hits at an allowed tempo, if they're all
  that's been heard. If one of them is out of time or left out, that's only tested.

**Silence and seeking**
- While the last `silence_ms` of samples are all silent, there's no beat and no `Found`. If that's so
  at the end of a 10 ms step, the pulse is lost, and the last song's loudness and rhythm are forgotten.
- After a seek, the predictor is identical to a new one with the same settings, but for its position.
  Dropping the beats that it announced before is up to the player.

**Hints**
- A hint is accepted just when it's from `slowest_bpm` to `fastest_bpm`, and a refused one changes nothing.
- Giving or withdrawing one changes nothing but the hint that's kept. So it forgets no sound, can't
  make the tempo jump, and does nothing more if it's repeated.
- Taking samples never changes the hint, and a seek clears it. What a hint does for the beats is only tested.

**Changing the warning**
- A new `lead_ms` is accepted just when it's from 0 to 2,000, and a refused one changes nothing.
- It changes nothing but that setting. So it forgets nothing that was heard or hinted, and giving the
  value that's in use does nothing.
- Taking samples, seeking and hinting never change it.

**Safety**
- Settings are accepted just when they're in range, and so is the position of a seek.
- Taking samples, seeking, changing the warning, and giving or withdrawing a hint all end, and none
  panics or allocates. But the C++ wrapper throws when a value is refused, and throwing allocates.

## What's only tested
These were tried on synthesized sound, and they have the limits that are given above.

**Finding the pulse**
- A pulse is found in any one of the four frequency bands, and noise and a held note have none.
- No pulse is found more than two beats after the rhythm has stopped.
- An even pulse is found at its own tempo, and in time, with a beat on each hit and none between.
  That's tried on random tempos, sounds, starts, breaks and changes of tempo.
- A rest, or a hit that's out of time, doesn't have a slow pulse found at double speed.
- The first `Found` doesn't wait for `takeover_ms`.

**Following it**
- The beats land on the music's (within 15 ms, on the tests' drum patterns).
- The confidence is high for a steady rhythm, and falls when that stops.
- Half and double speed have a handicap, and a rival that leads for long enough does take over.
- No beat stands between even hits as they were really played, from the seventh on, with any warning.
- A `Lost` makes void any beats that were announced past the end of a half-time passage, even if the
  warning has changed since. Shorter passages keep their beats.
- No allowed `lead_ms` puts beats between the hits of a pulse that speeds up by 1 BPM a second.
- Beats move onto louder offbeats in time, and not for equal ones or for one loud bar.

**Hints and the warning**
- A hint gives a quick start and settles half or double speed, and a wrong one costs at most 1 s.
- No hint finds a pulse in noise, a held note or a silence that isn't yet sustained, keeps a pulse
  going, or starts a half-time passage.
- A change of warning doesn't lose a steady pulse, repeat a beat, or put beats between the hits of an
  even pulse, even just after a quick start.

**The stream and the C++ code**
- Block sizes make no difference, and a seek's position only shifts the events after it.
- A sample that's NaN or infinite gives the same events as a zero.
- Eleven long streams that are followed rightly give just the events that were recorded for them.
- The C++ wrapper passes calls and events on, and doesn't allocate. The demo and both examples above
  work as shown.

## How it works
beats.stet takes the samples, and runs these parts after every 10 ms of sound. The onsets become a
forecast of the beats, and the forecast becomes events.

| In core/ | Its job |
|-|-|
| silence | Notices a sustained silence |
| onsets | Measures sudden rises of energy in four frequency bands |
| **rhythm** | Makes the forecast, by running the next five in turn |
| evidence | Keeps the latest rises (history), each tempo's score (guesses), the gaps between hits (hits) and whether anything is being played (activity), and measures the confidence |
| judge | Says which tempos suit the hits, and whether the beats are in step with them |
| quick_start | Lets the beats begin from a few rises at the hinted tempo (runs) |
| chooser | Picks the leading guess and weighs the hint, and has a rival wait its time (contest) |
| placement | Finds where the beats fall (phase), and moves them onto louder offbeats (accents) |
| **announcer** | Turns the forecast into events that are in order, spaced and early enough, with the next two |
| pulse | Keeps whether the player has a pulse, its last tempo, and how long it's been lost |
| standing | Remembers the beats that are still to come, and says when they have to be taken back |

rules.stet spells out what's proved of taking samples, and NOTES.md has the rules that must always hold.
The tests in tests/ play whole songs, with a file for each rule or feature. To check a change, run
`stet prove --thorough`, and then `stet test --thorough --scripts`. `sh test/hosts.sh` builds and runs
just the C++ tests.
