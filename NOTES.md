# Notes

## Rules that must always hold
1. The ball is always with exactly one player, or traveling between two.
2. Nobody jumps or goes faster than their listed speed, whether they run, mark or press. A run goes
   through each of its stops in order.
3. A pass arrives where its receiver is at that moment, and one that can't is flagged.
4. A pass is never called safe if any defender could get to the ball first.
5. Nobody goes before their cue, or later than it asks.
6. Cues that wait on each other are reported by name, and no others are blamed.
7. The picture shows the play that was worked out.
8. A marker or presser never follows their target sooner than their reaction time allows.
9. A suggested kick is still safe when the coach takes it.
10. Saving a picture never destroys a play.
11. A play gives the same report and picture whichever line breaks it has.
12. A mark or press that takes no time is always reported.

## Other rules

### Passes
- An unreachable pass isn't played. Runs that are cued on its kick still go, and whatever waits for
  it to be received is reported as not played. A risky pass doesn't end the play.
- A ball's last fraction of a millisecond doesn't count, so a receiver who's within 0.01 mm of where
  it would stop may be called unreachable.
- While defenders react they keep to their own run, mark or press. A sprint for the ball is at their
  top speed, is only drawn as a ghost, and doesn't change where they are for the next pass.

### Runs, marks and presses
- Players reach their speed and turn at once. A receiver keeps to their run, and doesn't go to meet
  the ball.
- A count's legs stray more than a millisecond from their shares only when no timing could do
  better. A leg with any length takes whole milliseconds, and no fewer than at top speed, so several
  legs of a few millimeters, or a count that's very near top speed, can use up more than the others
  can spare. The run still arrives on time, and those others are a little quicker.
- `starts`, `arrives` and the numbering of runs count runs alone. Marks and presses aren't numbered.
- A presser follows the receiver of an unreachable pass too. They don't see a pass that's kicked at
  0 s until their reaction time has passed.
- A defender's next line can end a mark or press in mid-step. A mark or press never makes the play
  longer. One that starts after the play is over isn't drawn, and isn't reported as not played.

### The report
- A shortfall is rounded up to 0.1 m, so a defender who misses by 1 cm is "0.1 m short". It never
  reads 0.0, even for a receiver who outruns the ball from the passer's spot.
- The defenders who are named as a pass arrives are those who are pressing, or marking its receiver,
  during its last millisecond. Their distances are to the nearest 0.1 m, with halves rounded up, in
  the order of the `defender` lines.
- Marks and presses that take no time are listed in line order, after late runs and before what's
  not played. That includes one that's ended after the play is over, but never one that nothing
  ends, however late it starts.

### Reading a play
- These are mistakes, which stop at the first and write no picture: a play with no pass, a pass by
  someone who hasn't got the ball, to themselves or to a defender, a `speed` above the player's own,
  a count outside 0.1 to 600 s, a run with both `in` and `speed`, a mark or press by an attacker, a
  mark on a defender, a point off the pitch, a name or a setting given twice, and a cue for
  something that never happens.
- Cues that wait on each other write no picture either. Every such circle is reported, with lines.
- Settings and players can be on any line. A title takes the rest of its line, even a `#`.

### Saving
- `-o` says that it would overwrite the play if the file holds that play, even an exact copy,
  however the play came in. A mistake in the play, or a circle of cues, is reported before any other
  file is refused.
- `<svg` has to be a file's first four bytes, so an SVG that begins with `<?xml` isn't replaced. Nor
  is a file that can't be read to find out, and that exits with 3.
- `-o /dev/stdout` and `-o /dev/stderr` add to those streams, even if they go to a file that isn't a
  picture, unless it holds the play. So do their names in /dev/fd and /proc/self/fd. Any other link
  is judged by its file.

### The picture
- Flagged passes are drawn over safe ones. A pass's number moves along its line, or beside it, to
  keep clear of crosses and other numbers. Flagged passes choose first, and a number that finds no
  room is left off the pitch. The chart and the captions always have it.
- The animation loops in real time, and holds still for 0.8 s before the play and 1.5 s after it.
