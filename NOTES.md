# Notes

## Open questions
- **What happens after an unreachable pass?** The spec says that it's flagged, and that the ball is
  always with a player or traveling between two. So it isn't played, and the passer keeps the ball.
  Runs that are cued on the kick still go, since they may be why it can't get there. Whatever waits
  for it to be received is reported as not played.
- **Does a possible interception end the play?** No. The pass is highlighted and the play goes on,
  so that the coach sees every risky pass at once.
- **May a runner collect a ball that has stopped?** No. The ball has to meet them on their run while
  it's still rolling, so a pass into space that dies 0.1 s before they'd get there is unreachable.
  The other choice is to let it lie, and give defenders that time to get to it too.

## Rules that must always hold
1. The ball is always with exactly one player, or traveling between two.
2. Nobody runs faster than their listed speed.
3. A pass arrives where its receiver is at that moment, and one that can't is flagged.
4. A pass is never called safe if a defender could get to the ball first.
5. Nobody goes before their cue, or later than it asks.
6. Cues that wait on each other are reported by name, and no others are blamed.
7. The picture shows the play that was worked out.

## Other rules
- Players reach their speed and turn at once. A receiver keeps to their run, and doesn't go to meet
  the ball.
- A ball's last fraction of a millisecond doesn't count, so a receiver who's within 0.01 mm of where
  it would stop may be called unreachable.
- The report rounds a shortfall up to 0.1 m, so a defender who misses by 1 cm is "0.1 m short".
- Only passes are judged. A defender never tackles a player who has the ball, and teammates never
  block a pass.
- While defenders react they keep to their own run. A sprint for the ball is only drawn as a ghost,
  and doesn't change where they are for the next pass.
- A ball that comes within a defender's reach between two milliseconds counts. To be sure of that,
  reach is stretched a little: by under 0.2 mm at the defaults, and by 3.3 cm at the very most.
- A flagged pass suggests the gentlest harder kick that's safe, in steps of 0.5 m/s up to 25. That's
  for that pass alone, and taking it changes the times of later ones.
- These are mistakes, which stop at the first and write no picture: a play with no pass, a pass by
  someone who hasn't got the ball, to themselves or to a defender, a run above the player's speed, a
  point off the pitch, a name or a setting given twice, and a cue for something that never happens.
- Cues that wait on each other write no picture either. Every such circle is reported, with lines.
- Settings and players can be on any line. A title takes the rest of its line, even a `#`. Only LF
  or CR LF ends a line, so a title or a comment runs on past a lone CR or a Unicode line separator.
- `-o` refuses a file that holds the play, even an exact copy, however the play came in.
- Flagged passes are drawn over safe ones. A pass's number moves along its line, or beside it, to
  keep clear of crosses and other numbers. Flagged passes choose first, and a number that finds no
  room is left off the pitch. The chart and the captions always have it.
- The animation loops in real time, and holds still for 0.8 s before the play and 1.5 s after it.
