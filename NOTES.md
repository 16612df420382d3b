# Notes

## Open questions
- **What happens after an unreachable pass?** The spec says that it's flagged, and that the ball is
  always with a player or traveling between two. So it isn't played, and the passer keeps the ball.
  Runs that are cued on the kick still go, since they may be why it can't get there. Whatever waits
  for it to be received is reported as not played.
- **Does a possible interception end the play?** No. The pass is highlighted and the play goes on,
  so that the coach sees every risky pass at once.

## Rules that must always hold
1. The ball is always with exactly one player, or traveling between two.
2. Nobody runs faster than their listed speed.
3. A pass arrives where its receiver is at that moment, and one that can't is flagged.
4. A pass is never called safe if a defender could get to the ball first.
5. Nobody goes before their cue, or later than it asks.
6. Cues that wait on each other are reported by name, and no others are blamed.
7. The picture shows the play that was worked out.
