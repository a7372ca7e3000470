# Notes

## Open questions
None.

## Rules that must always hold
1. From one seek to the next, beats come in order, and never closer together than the fastest
   allowed tempo.
2. I hear of a beat before it happens, with the warning that I last asked for, and not much earlier.
   Changing the warning forgets nothing that was heard or hinted.
3. Once beats have begun, the tempo doesn't jump, even to half or double speed, until a rival has
   led for the set time. That's so however long the pulse has been lost for want of a rhythm, and
   whatever hints I give or withdraw.
4. Sustained silence stops the beats.
5. After a seek, nothing that was heard or hinted before it has any effect.
6. "Found" and "lost" take turns, and beats only come between a "found" and the next "lost".
7. Whatever the samples are, the library doesn't crash, hang or allocate in the player's audio thread.
8. An even pulse at an allowed tempo, with nothing between its hits, never gets a beat between them,
   unless it's a half-time passage of a faster song, and that ends at its twentieth hit. That's so with
   every allowed warning and every hint. A beat that a "lost" makes void doesn't count.
9. The tempo that I'm told is an allowed one, and it's the one that the beats are placed by.
10. A pulse is never found when nothing has been played for more than two of its beats, and no hint
    makes beats that the sound doesn't bear out. So silence, hiss and a note that's only being held get
    no pulse. README.md has the limits: hiss can pass for playing, and a throb for a pulse.
11. If the hits halfway between the beats are steadily half as loud again, the beats are on them by
    the twenty-fourth. Equal hits, or one bar of loud offbeats, don't move the beats. README.md has the
    limits: equally loud notes that ring into each other can swap the beats by chance, and from about
    175 BPM, loud offbeats can give two thirds of the tempo.
12. Beats only begin at double the speed of slow hits once two sounds have come one such beat apart,
    or if the hits are slower than is allowed. README.md has the limits: uneven slow hits don't hold
    back the tempo that the beats last had, and hiss can pass for a hit.

## Other rules
These are the ones that neither SPEC.md nor README.md gives.

### Samples, silence and positions
- A sample that's NaN or infinite is heard as silence, and one beyond ±4 is clipped. Neither is reported.
- A silence has to be in every channel. Channels that are out of phase don't cancel.
- Beats carry on through a silence that's shorter than `silence_ms`, unless their confidence runs out.
  They may also carry on through one that ends within 10 ms of reaching it.
- The position of a seek's `Lost` is where the seek went.
- A position past 2^62, or a `takeover_ms` or `silence_ms` of 2^31 or more, is refused.

### Finding and losing the pulse
- The pulse is found at a confidence of 0.25, and lost below 0.12.
- The first tempo after the start, a seek or a sustained silence has to lead for 1 s. If another
  displaces it before beats have begun, that one waits for 1 s or `takeover_ms`, whichever is shorter.
  Until beats have begun, an even pulse replaces a tempo that doesn't suit it with no wait.
- After the start, a seek or a sustained silence, an even pulse is found at its own tempo by its ninth
  hit. From 90 BPM up it's found at 3.5 s, or up to 4.6 s past 195 BPM, even where the ninth hit comes
  sooner. Notes that take 100 ms or more to swell are faint hits, so they can take up to 10 s, and near
  200 BPM may be found at half speed.
- The start of a note or of hiss is played, and a note's end isn't. Nor are rises that are under about
  a third as strong as those of the last few seconds, since hiss flutters that much.

### The tempo and the beats
- A song that's just outside the allowed tempos may be followed, and is then reported at the limit.
- A guess within 4% of the current tempo isn't a rival. The tempo glides toward it.
- A beat that would be too close to the last one, or would have too little warning, is put off by up
  to 20 ms. If that isn't enough, it's dropped.
- Offbeats are steadily louder if they add 1.7 times the beat's power (2.3 dB) in ten of twelve beats,
  while there's a pulse. They may be a tenth of a beat from halfway. Moving onto them gives no notice.

### Even hits and slow hits
- Seven hits make an even pulse, if their gaps agree to within 4% and 30 ms. Sounds within 80 ms are
  one hit. A pulse counts as allowed if it's up to 6 ms a beat too slow, or 4 ms too fast.
- The click of a note that's cut off isn't a hit, if the whole sound then falls by 20 dB. So a hit
  that leaves the whole sound no louder is counted 10 ms late.
- If every other hit of an even pulse is under about half as strong, it's taken to be played between
  the beats, so half speed is still a guess.
- Fewer than seven even hits hold back a new, faster tempo if they're all that's been heard, apart from
  one upbeat. So do three, if no onsets have come one beat of that tempo apart.
- Hits are slow for a tempo if half of their last eight gaps are at least 1.75 of its beats. They're
  slower than is allowed if over three quarters of those are. The two sounds that clear the tempo have
  to be among those hits, or heard lately, and one beat apart to within 30 ms. The first sound after the
  start or a pause isn't one of them. That holds for a rival too.
- A beat is between even hits if it's over a quarter of a gap from both. If the beats would be, the pulse
  is lost until a new tempo has taken over or a new beat would be in step, which can be 10 ms later.
  A beat that was announced earlier is judged when the hit before it comes, and also loses the pulse if
  it's within 20 ms of being between hits.

### Half-time passages
- A half-time passage is an even pulse at half the tempo that the beats last had, even if the pulse
  was lost in between for under 10 s. That time runs from the `Lost` to the next `Found`.
- A passage's hits count toward its twentieth for as long as each seven in a row are even, so it may
  drift. The hit that brings the fast tempo back counts too, if it's in step with them.
- If the slower tempo takes over when beats between the hits may have been announced past the
  twentieth, the pulse is lost for 10 ms, to make those void. That goes by the warning that they
  were announced with, even if it's been changed since. No other takeover loses the pulse.
- After 10 s with no pulse, just two hits at half the old tempo keep it from being found, if they come
  after a pause. That can also hold up a pulse that's up to 2 BPM too slow, since a few gaps can't be
  timed well. The old tempo still competes until the sixth hit. Once it's found, it can drop to half
  time again.

### Hints
- After the start or a seek, a hint isn't used until some sample isn't silent.
- After a quick start, the confidence is at least 0.25 until a beat is missed, for up to about 4 s.
- After a quick start, it takes two more beats before there can be a half-time passage. Until then,
  the third even hit at half speed loses the pulse.
- If the hinted tempo loses the lead to another rival while it waits to take over, the hint gives it no
  more help while that rival waits.
