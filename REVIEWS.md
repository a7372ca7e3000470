# Reviews

## 2027-01-08, at 785b5c6
I called the built library from C++, with synthesized sound only. These showed no bug:
- 10,000 exactly even pulses, in six sounds, with drawn settings and right, wrong or no hints.
- 600 pulses with the warning changed at random, and hints given and replaced during a song.
- Two hours of hiss and rumble, and held notes at 79 pitches.
- Block sizes, NaN and huge samples, the largest settings, and positions near 2^62.

I also tried about 6,000 changes of tempo, 12,000 hinted seeks, uneven openings, endings, and README.md's
example. Below, the stream is mono at 8,000 frames a second, with the default settings and no hint
unless it says otherwise. A click is one sample of 0.5. Beats that a `Lost` makes void aren't counted.

### Bugs, worst first
1. **One late hit near the start has a slow pulse followed at double speed.**
   - Input: 40 s of a click every 8,000 frames from frame 0, but the fifth is 40 ms late, at 32,320.
   - Right: 60 BPM, with no beat between clicks (rule 8 in NOTES.md). Nothing is played between them,
     and there was no faster song for them to be a passage of. That's what it gives for 30 ms late.
   - Seen: `Found` at 120 BPM at frame 32,400. Fifteen beats fall on silence, from 36,038 to 148,020.
     It's lost at 152,080, and only found at 60 at 176,080, which is 22 s in.
   - A kick and snare at 44,100 do the same with a hit 50 ms late. With one gap of another length
     among the first eight, 41 of 112 tries at each of 60, 64 and 68 BPM had beats between the clicks
     past the seventh even one after it.
2. **With a long warning, beats stay between even hits after a small change of tempo.**
   - Input: `lead_ms` 2,000. A click every 2,500 frames (192 BPM), and from frame 120,000 every 2,400 (200).
   - Right: no beat stands between hits after the seventh, at 134,400. README.md says that they stop
     there, and NOTES.md that the pulse is lost until they're back in step.
   - Seen: no `Lost`, and nine beats in a row, from 137,480 to 156,815, are 28% to 34% of a gap late,
     with confidences from 0.93 to 0.54. The last is past the sixteenth hit, and the last two were
     announced after the eighth.
   - `lead_ms` 1,200 gives seven such beats. At 2,000, gaps that go from 3,000 to 3,120 frames give
     three, and 106 of 320 small changes of tempo or phase gave some. None of those did at 100, 500 or 1,000.
3. **README.md's example keeps the last song's hint for a song that has no tag.**
   - Input: its `Artwork`, in stereo at 44,100. Call `hint(75)`, and play 20 s of clicks at 75 BPM and
     3 s of silence. Call `hint(0)` as the next song starts, as its comment says to for a missing tag,
     and play 60 s of clicks at 150.
   - Right: 141 pulses, at 150 BPM, as when the first song has no tag either. The second has no hint.
   - Seen: 70 pulses, so the whole song is at half speed. `on_next_song(0)` gives 141, but it's only
     offered for songs that have no gap.
4. **A pulse is found in a held note, after fast hits have stopped.** An earlier session noticed this,
   but it's in neither README.md nor NOTES.md.
   - Input: `lead_ms` 200. A click every 2,400 frames, and from frame 160,000 only a 440 Hz sine of 0.1.
   - Right: one `Lost`, and then nothing. SPEC.md has the artwork settle when the rhythm disappears.
   - Seen: `Lost` at 182,640, then `Found` at 191,600, five beats from 193,500 to 203,100, and `Lost` at
     204,880. With the default warning the notices are the same, but that `Found` has no beats at all.
   - It happens from 185 BPM up, and in hiss too. A full drum pattern didn't do it.

### For the owner to decide
- **The warning isn't counted from the end of a block,** though README.md said "from the last sample
  pushed". It's counted from where the event came within the block. With clicks at 120 BPM in blocks of
  1,024 frames, a beat can be 108 frames behind `position()` once `push` returns. A player that doesn't
  push ahead of playback has to add a block's length to `lead_ms`. I corrected the words.
- **A pulse that speeds up briskly can have no beats for long.** Clicks that hold 70 BPM for 10 s, and
  then gain 2 BPM a second, are lost from 14 s to 42 s. With `lead_ms` 2,000, clicks that gain as much
  from 120 BPM are never lost, but 80 of their 200 beats are between hits.
- **A double-time passage never ends.** After 20 s of clicks at 90 BPM, clicks at 180 are still at 90
  after 50 s. README.md says that even hits are followed at their own tempo, and doesn't give this limit.
- **The notices can flicker at a change of tempo.** Clicks that go from 150 to 165 BPM were lost three
  times in 0.8 s, so the artwork would settle and start again.
- Three limits that the owner has accepted are still there. Clicks at 60 BPM after 120, over a faint note
  and with every sixteenth left out, stay at 120 for all of two minutes. A held chord on 82 Hz got 42
  beats in 30 s. Clicks at an allowed 35 BPM get no events with the default `silence_ms`.
