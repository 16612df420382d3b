# Notes

## Rules that must always hold
1. The ball is always with exactly one player, or traveling between two.
2. Nobody runs faster than their listed speed.
3. A pass arrives where its receiver is at that moment, and one that can't is flagged.
4. A pass is never called safe if a defender could get to the ball first, even one who marks or
   presses.
5. Nobody goes before their cue, or later than it asks, whoever is marking or pressing.
6. Cues that wait on each other are reported by name, and no others are blamed.
7. The picture shows the play that was worked out.
8. A defender who marks or presses never jumps, never beats their speed, and never follows their
   target sooner than their reaction time allows.
9. A suggested kick is still safe when the coach takes it.
10. A run with a count goes through each of its stops in order, and never jumps.
11. Whatever waits for such a run goes just when its cue asks, and no sooner.
12. Saving a picture never destroys a play.
13. A play gives the same report and picture whichever line breaks it has.
14. A mark or press that takes no time is always reported.

## Other rules
- An unreachable pass isn't played. Runs that are cued on its kick still go, and whatever waits for
  it to be received is reported as not played.
- A risky pass doesn't end the play.
- Nobody collects a stopped ball, so a pass that dies 0.1 s before its runner comes is unreachable.
- Players reach their speed and turn at once. A receiver keeps to their run, and doesn't go to meet
  the ball.
- A run with a count (`in`) sets off from wherever the player is, keeps one pace however slow, and
  arrives when the time is up. If its route has no length, they stand for the time.
- A count is too short if the same run at top speed takes longer, with each leg rounded up to a
  millisecond. So three legs of 1 m at 3 m/s take 1.002 s for a count of 1, but aren't called late.
- A count that's too short isn't a mistake. The run is at top speed, and `arrives` is when the
  player really gets there.
- A count's legs stray more than a millisecond from their shares only when no timing could do
  better. A leg with any length takes whole milliseconds, and no fewer than at top speed, so several
  legs of a few millimeters, or a count that's very near top speed, can use up more than the others
  can spare. The run still arrives on time, and those others are a little quicker.
- A ball's last fraction of a millisecond doesn't count, so a receiver who's within 0.01 mm of where
  it would stop may be called unreachable.
- The report rounds a shortfall up to 0.1 m, so a defender who misses by 1 cm is "0.1 m short". It
  never reads 0.0, even for a receiver who outruns the ball from the passer's spot.
- Only passes are judged. A defender never tackles a player who has the ball, and teammates never
  block a pass.
- While defenders react they keep to their own run, mark or press. A sprint for the ball is at their
  top speed, is only drawn as a ghost, and doesn't change where they are for the next pass.
- A marker or presser takes steps of 0.1 s, straight toward where their target was a reaction time
  before the step began, and no nearer than the gap. They don't back off if the target comes nearer.
- A presser's target is the receiver of the latest pass that they've seen kicked, even an
  unreachable one, or else the first passer. They don't see a pass that's kicked at 0 s until their
  reaction time has passed.
- A defender's next line waits only for a mark or press to start, and ends it by starting, even in
  mid-step. With no next line that starts, it goes on, but it never makes the play longer. One that
  starts after the play is over isn't drawn, and isn't reported as not played.
- A mark or press only takes no time if the next line ends it in the millisecond when it starts,
  even after the play is over. One that nothing ends isn't reported, however late it starts. They're
  listed in line order, after late runs and before what's not played.
- `starts`, `arrives` and the numbering of runs count runs alone. Marks and presses aren't numbered.
- A pass that arrives says how far from its receiver each defender is who's pressing, or marking
  that receiver, during its last millisecond. That's to the nearest 0.1 m, with halves rounded up,
  in the order of the `defender` lines.
- A ball that comes within a defender's reach between two milliseconds counts. To be sure of that,
  reach is stretched a little: by under 0.2 mm at the defaults, and by 3.3 cm at the very most.
- A flagged pass suggests the gentlest harder kick that's safe, in steps of 0.5 m/s up to 25. That's
  for that pass alone, and taking it changes the times of later ones.
- These are mistakes, which stop at the first and write no picture: a play with no pass, a pass by
  someone who hasn't got the ball, to themselves or to a defender, a `speed` above the player's own,
  a count outside 0.1 to 600 s, a run with both `in` and `speed`, a mark or press by an attacker, a
  mark on a defender, a point off the pitch, a name or a setting given twice, and a cue for
  something that never happens.
- Cues that wait on each other write no picture either. Every such circle is reported, with lines.
- Settings and players can be on any line. A title takes the rest of its line, even a `#`.
- `-o` says that it would overwrite the play if the file holds that play, even an exact copy,
  however the play came in. A mistake in the play, or a circle of cues, is reported before any other
  file is refused.
- `<svg` has to be a file's first four bytes, so an SVG that begins with `<?xml` isn't replaced. Nor
  is a file that can't be read to find out, and that exits with 3.
- `-o /dev/stdout` and `-o /dev/stderr` add to those streams, even if they go to a file that isn't a
  picture. So do their names in /dev/fd and /proc/self/fd. Any other link is judged by its file.
- Flagged passes are drawn over safe ones. A pass's number moves along its line, or beside it, to
  keep clear of crosses and other numbers. Flagged passes choose first, and a number that finds no
  room is left off the pitch. The chart and the captions always have it.
- The animation loops in real time, and holds still for 0.8 s before the play and 1.5 s after it.
