# Reviews

## 2027-01-08, at 785b5c6
I called the built library from C++, with synthesized sound only. These showed no bug:
- 10,000 exactly even pulses, in six sounds, with drawn settings and right, wrong or no hints.
- 600 pulses with the warning changed at random, and hints given and replaced during a song.
- Two hours of hiss and rumble, and held notes at 79 pitches.
- Block sizes, NaN and huge samples, the largest settings, and positions near 2^62.

I also tried about 6,000 changes of tempo, 12,000 hinted seeks, uneven openings, endings, and README.md's
example. Below, the stream is mono at 8,000 frames a second, with the default settings and no hint
unless it says otherwise. A click is one sample of 0.5. Beats that a `Lost` makes void aren't counted.

### Bugs, worst first
1. **One late hit near the start has a slow pulse followed at double speed.**
   - Input: 40 s of a click every 8,000 frames from frame 0, but the fifth is 40 ms late, at 32,320.
   - Right: 60 BPM, with no beat between clicks (rule 8 in NOTES.md). Nothing is played between them,
     and there was no faster song for them to be a passage of. That's what it gives for 30 ms late.
   - Seen: `Found` at 120 BPM at frame 32,400. Fifteen beats fall on silence, from 36,038 to 148,020.
     It's lost at 152,080, and only found at 60 at 176,080, which is 22 s in.
   - A kick and snare at 44,100 do the same with a hit 50 ms late. With one gap of another length
     among the first eight, 41 of 112 tries at each of 60, 64 and 68 BPM had beats between the clicks
     past the seventh even one after it.
2. **With a long warning, beats stay between even hits after a small change of tempo.**
   - Input: `lead_ms` 2,000. A click every 2,500 frames (192 BPM), and from frame 120,000 every 2,400 (200).
   - Right: no beat stands between hits after the seventh, at 134,400. README.md says that they stop
     there, and NOTES.md that the pulse is lost until they're back in step.
   - Seen: no `Lost`, and nine beats in a row, from 137,480 to 156,815, are 28% to 34% of a gap late,
     with confidences from 0.93 to 0.54. The last is past the sixteenth hit, and the last two were
     announced after the eighth.
   - `lead_ms` 1,200 gives seven such beats. At 2,000, gaps that go from 3,000 to 3,120 frames give
     three, and 106 of 320 small changes of tempo or phase gave some. None of those did at 100, 500 or 1,000.
3. **README.md's example keeps the last song's hint for a song that has no tag.**
   - Input: its `Artwork`, in stereo at 44,100. Call `hint(75)`, and play 20 s of clicks at 75 BPM and
     3 s of silence. Call `hint(0)` as the next song starts, as its comment says to for a missing tag,
     and play 60 s of clicks at 150.
   - Right: 141 pulses, at 150 BPM, as when the first song has no tag either. The second has no hint.
   - Seen: 70 pulses, so the whole song is at half speed. `on_next_song(0)` gives 141, but it's only
     offered for songs that have no gap.
4. **A pulse is found in a held note, after fast hits have stopped.** An earlier session noticed this,
   but it's in neither README.md nor NOTES.md.
   - Input: `lead_ms` 200. A click every 2,400 frames, and from frame 160,000 only a 440 Hz sine of 0.1.
   - Right: one `Lost`, and then nothing. SPEC.md has the artwork settle when the rhythm disappears.
   - Seen: `Lost` at 182,640, then `Found` at 191,600, five beats from 193,500 to 203,100, and `Lost` at
     204,880. With the default warning the notices are the same, but that `Found` has no beats at all.
   - It happens from 185 BPM up, and in hiss too. A full drum pattern didn't do it.

### For the owner to decide
- **The warning isn't counted from the end of a block,** though README.md said "from the last sample
  pushed". It's counted from where the event came within the block. With clicks at 120 BPM in blocks of
  1,024 frames, a beat can be 108 frames behind `position()` once `push` returns. A player that doesn't
  push ahead of playback has to add a block's length to `lead_ms`. I corrected the words.
- **A pulse that speeds up briskly can have no beats for long.** Clicks that hold 70 BPM for 10 s, and
  then gain 2 BPM a second, are lost from 14 s to 42 s. With `lead_ms` 2,000, clicks that gain as much
  from 120 BPM are never lost, but 80 of their 200 beats are between hits.
- **A double-time passage never ends.** After 20 s of clicks at 90 BPM, clicks at 180 are still at 90
  after 50 s. README.md says that even hits are followed at their own tempo, and doesn't give this limit.
- **The notices can flicker at a change of tempo.** Clicks that go from 150 to 165 BPM were lost three
  times in 0.8 s, so the artwork would settle and start again.
- Three limits that the owner has accepted are still there. Clicks at 60 BPM after 120, over a faint note
  and with every sixteenth left out, stay at 120 for all of two minutes. A held chord on 82 Hz got 42
  beats in 30 s. Clicks at an allowed 35 BPM get no events with the default `silence_ms`.

## 2027-01-08, at 61b5a9f
A second review of the same code, which looks where the first didn't. Its four bugs are still open. Again
I called the built library from C++, with synthesized sound only. These showed no bug:
- 1,600 pulses with loose timing, though with hits up to 20 or 30 ms out, some from 180 BPM up were halved.
- Even pulses after an intro of silence, hiss or a held note, and sudden drops in level of up to 48 dB.
- 675 changes from one drum loop to another, and a `takeover_ms` from 0 to 30,000.
- Odd sample rates, a pulse in just one of 31 channels, a DC offset, and the time for subnormal samples.
- Vibrato, held chords, held bass notes with hints, and drums that give way to applause.
- Hinting, seeking and changing the warning from inside the event callback.

I also tried swing, accents in threes and fives, rests, offbeat intros, narrow ranges of tempo, and long
songs at a range's ends. The stream and the clicks below are as in the first review.

### Bugs, worst first
1. **Beats that start on the offbeats stay there for the whole song.**
   - Input: 200 s with a click of 0.3 every 4,000 frames from frame 2,000. After that 8 s intro, the beat
     comes in, as a click of 0.5 every 4,000 frames from frame 64,000.
   - Right: the beats move to the loud clicks within a few bars, since animations are to land on the beat.
     With no intro, every beat is on a loud click. README.md only excuses offbeats for heavy syncopation,
     and this has a strong hit on every beat.
   - Seen: from frame 64,000 on, all 384 beats are on the soft clicks, with no `Lost`, and the confidence
     ends at 0.99. A hint of 120 makes no difference.
   - It needs no intro. If both clicks play from the start, a pause of 250 ms at 20 s does the same.
   - So does music at 44,100, with a 60 Hz kick of 0.7 on each beat and a 330 Hz note of 0.25 between,
     both dying away as exp(-20t). After 20 s of the notes alone, no beat is on a kick for the two minutes
     that follow. With notes of 0.2, it moves after seven beats. With notes of 0.35, 2 of 50 seeks did it too.
2. **A rest near the start has a slow pulse followed at double speed, and it can stay there.** This is like
   the first review's bug 1, but every hit is in time, and the wrong `Found` comes during the rest.
   - Input: 120 s of a click every 8,000 frames, with the fifth of every eight left out. It's over a 440 Hz
     sine of 0.01, so that a rest isn't a sustained silence. A `silence_ms` of 3,000 does as well.
   - Right: 60 BPM, as when it's the eighth that's left out. Nothing is ever played at 120, and README.md
     says that such an opening "waits for its first hit in between, or is found at the slow tempo".
   - Seen: `Found` at 120 BPM at frame 32,720, and never lost. Half of its 232 beats fall halfway between
     the real ones. If only that first rest is taken, 20 do, and it isn't found at 60 until 27 s.
   - The smallest case is a count-in of four clicks 6,400 frames apart (75 BPM), and then silence. That
     gives `Found` at 150 BPM at frame 28,000, and a beat at 28,880.
3. **README.md's example swaps a right tag for a wrong hint when the listener skips an intro.**
   - Input: its `Artwork`, in stereo at 44,100. Call `hint(150)`, and play a half-time intro of 8 s of clicks
     at 75 BPM. Call `on_seek_within_song(2646000)`, and play 60 s of clicks at 150.
   - Right: 146 pulses, since the tag and the sound both say 150. That's what it gives with no seek, or
     with `on_seek` and then `hint(150)`. Even with no hint after the seek, it gives 141.
   - Seen: 70 pulses, so the rest of the song is at half speed.

### For the owner to decide
- **Narrowing the allowed tempos can put half the beats on silence.** With 100 to 140 allowed, clicks at
  150 BPM are followed at 100 for good, with a confidence of 0.43, and 47 of 94 beats between clicks. It's
  alike up to 195. README.md suggests narrowing the range, and doesn't give this cost.
- **A song at just `fastest_bpm` drifts late, and then misses a beat,** unless its beat is a whole number of
  frames. With 190 for both, the beats get 17 ms late, and the click at frame 555,789 has none. That repeats
  every 66 s. At 44,100 it takes over three minutes, but there a song at 200.1 with the defaults misses one
  every 40 s. It follows from SPEC.md's rule on spacing, so README.md could say to leave some room.
- **A held note on two slightly detuned voices can have a pulse.** Sines of 0.15 at 440 and 442 Hz are found
  at 120 BPM, and get 98 beats in a minute. The sound does throb, but rule 10 says that a held note gets no
  pulse, and README.md only warns of chords under about 85 Hz. I saw it from 220 to 880 Hz.
- **A pulse can be found after the sound has stopped.** Five clicks at 120 BPM end at frame 16,000, and give
  `Found` at 28,000 and `Lost` at 28,080, with no beat. Over faint hiss, three beats follow that `Found`.

## Since then
The seven bugs of both reviews are fixed, and so is the pulse that was found after the sound had stopped.
The owner settled the other questions as they stand, and README.md gives them as limits.
