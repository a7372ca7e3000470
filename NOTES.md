# Notes

## Open questions
- **Do beats keep increasing across a seek?** The spec says that they're strictly increasing sample
  positions, and also that the player seeks. Here a position is a place in the song, so the order
  and the spacing hold from one seek to the next, and start again after each. A player that wants
  one timeline that never goes back can seek to the position that it has already reached.
- **How long are "slightly ahead", "a set time" and "sustained", and what is the fastest tempo?** The
  spec gives no numbers, so each is a setting, with a default that README.md gives.

## Rules that must always hold
1. Beats come in order, and never closer together than the fastest allowed tempo.
2. I hear of a beat before it happens, with the warning that I asked for, and not much earlier.
3. The tempo doesn't jump, even to half or double speed, until a rival has led for the set time.
4. Sustained silence stops the beats.
5. After a seek, nothing that was heard before it has any effect.
6. "Found" and "lost" take turns, and beats only come between a "found" and the next "lost".
7. Whatever the samples are, the library doesn't crash, hang or allocate in the player's audio thread.

## Other rules
- A sample that's NaN or infinite is heard as silence, and one beyond ±4 is clipped. Neither is reported.
- A silence has to be in every channel. Channels that are out of phase don't cancel.
- The first tempo after the start, a seek or a sustained silence has to lead for 1 s, and not for `takeover_ms`.
- A guess within 4% of the current tempo isn't a rival. The tempo glides toward it.
- Losing the pulse for want of a rhythm keeps the tempo, so a different one still has to wait its turn.
- The pulse is found at a confidence of 0.25, and lost below 0.12.
- A beat that would be too close to the last one, or would have too little warning, is put off by up
  to 20 ms. If that isn't enough, it's dropped.
- Beats carry on through a silence that's shorter than `silence_ms`, unless their confidence runs out.
- A seek only gives a `Lost` if there was a pulse, and its position is where the seek went.
- A position past 2^62, or a time setting of 2^31 ms or more, is refused.
