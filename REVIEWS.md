# Reviews

## 2027-01-07, after runs got counts

**No bug was found.**

### What was tried
- 2,000 random plays with cues, counts, marks and presses, against a separate simulation that steps
  a millisecond at a time. They agreed on which plays have circles of cues, and on the times,
  verdicts, distances, late runs and where the SVG puts each player and the ball.
- 4,000 more with their numbers at the limits. None panicked, and every SVG was well formed. In both
  sets, every suggested kick was taken, and its pass was then safe.
- Counts at and past their limits, odd numbers, names that look like keywords or markup, other
  scripts, control characters in titles, each kind of line ending, and a play given twice.
- `-o` through links and onto the play, a full disk, and the program piped into itself.
- Two full teams marking through 100 waits of 600 s (0.8 s, 380 MB), 20,000 passes (4.4 s), and
  20,000 pressers (1.3 s). Two pictures were looked at in Chromium, in mid-play.

### For the owner to decide
NOTES.md allows the first four, but they could mislead a coach. Each play here begins:

    player Ana at 5,10 speed 5
    player Ben at 20,10 speed 6

1. **A count that's just right for top speed can be called late.** This is 18 m at 6 m/s, which
   takes 3 s:

       run Ben to 30,10 then 30,18 in 3
       pass Ana to Ben kick 15 when Ben arrives

   The report and the picture say `Ben's run: LATE`, and that he "can't run faster than 6 m/s, so it
   takes 3.001 s and not 3 s". The same 18 m in a straight line, `to 38,10 in 3`, is on time. The
   millisecond does no harm, but the warning is false, and round numbers like these can set it off.
2. **Taking a suggested kick can make a later pass risky,** and the suggestion doesn't say so.

       defender Dev at 20,18 speed 4
       defender Eli at 4,12 speed 4
       run Eli to 4,25 wait 1.5
       pass Ana to Ben kick 8
       pass Ben to Ana

   Pass 1 is risky, with "A kick of 9.5 m/s would be safe", and pass 2 is safe. With `kick 9.5`,
   pass 1 is safe and pass 2 is risky. The coach only learns that by running the play again.
3. **An odd line break can hide a defender, with no warning.** If a comment or a title ends in a
   lone CR or U+2028, as pasted text can, it swallows the next line. With `# them`, a CR,
   `defender Dev at 12,10 speed 4`, an LF and `pass Ana to Ben`, the pass is called safe. With an LF
   in place of the CR, it's risky.
4. **A dribble is never judged, and README.md doesn't say so.** Here Ana takes the ball straight
   through Dev. Nothing is flagged, and the report says that Dev "is 5.5 m short".

       defender Dev at 10,10 speed 4
       run Ana to 16,10
       pass Ana to Ben when Ana arrives

5. **Case does matter for the Turkish i.** A player called `İlkay` isn't found as `ilkay`, or
   `Yıldız` as `YILDIZ`. The play is refused, with the line and the name.
6. **Two things are hard to read in the picture.** A run out and back along one line, such as
   `run Ben to 30,10 then 20,10 in 4`, can fill in its own dashes and look solid, as a pass does. In
   a very long play, such as one with `run Ben to 25,10 in 600`, a pass's bar in the chart is
   narrower than its number, which then can't be read. The captions still have it.

The other gaps that NOTES.md names did no harm. After three legs of 1 mm, a long leg was 2.4 ms
under its share, and the run was on time.

## 2027-01-07, a second look

**No bug was found.** This review went where the one above didn't.

### What was tried
- 300 random plays were animated in Chromium, and paused at each kick, reception and interception.
  The ball, the passer, the receiver, the defender's growing circle and the chart's playhead were
  where the report says, to within its rounding. Ghosts showed on time, and no text left the page.
- 1,500 random plays were each written again with their lines mixed up and in capitals, turned half
  around, and with one more defender. The first gave the same lines in the report, and the second
  the same verdicts. The defender changed no pass's times, and made none safer. In the 514 with a
  late run, the report's time was taken as the count, and the run was then on time.
- Names with joiners, direction marks and noncharacters, names that look alike, odd ordinals, a cue
  that waits for its own line, and a play in UTF-16.
- Odd options and file names, closed standard streams, a named pipe, and 40 runs saving to one file
  at once. A play with a mistake left the old picture alone.
- A circle of 80,000 passes, 40,000 separate circles, and 80,000 runs or marks and presses for one
  player (1.1 s at most). The slowest was 100 passes that each roll for 54 s, with 11 defenders
  (11 s).
- Pictures of two full teams, of players in the corners, and of a pitch of 5 by 200.

### For the owner to decide
None of these breaks a rule. Each play begins with the same two players as above.

1. **A mark can be dropped with no warning, and a risky pass is then called safe.** A coach may
   write this to mean "mark Ben, and then drop back":

       defender Dev at 12,22 speed 6
       mark Dev on Ben
       run Dev to 12,24
       pass Ana to Ben wait 3

   The run has no `when` or `wait`, so it ends the mark at once, as README.md's rule says. The pass
   is safe, with Dev "8.7 m short", and neither the report nor the picture mentions the mark, even
   as not played. With `when Ben receives` on the run, the pass is risky. Two `mark` lines in a row
   lose the first in the same way.
2. **An unreachable pass that only just fails can read as a wide miss.**

       run Ben to 12,10 then 40,10
       pass Ana to Ben kick 6.5

   The report says that the ball would stop "8.0 m short of Ben". That's measured when it stops, by
   which time he has run off. As he turns, it's only 0.1 m short, and `kick 6.6` reaches him. The
   suggested kick of 7 m/s is right.
3. **`-o` replaces any other play, with no warning.** In a folder with a.play and b.play,
   `passes -o *.play` puts b's picture in a.play, and exits with 0. NOTES.md only protects the play
   that's being read.
4. **Three more things are hard to read in the picture.**
   - A defender who stands in the lane can cover the cross for the whole loop, as with
     `pitch 105 by 68`, `defender Dev at 8,10 speed 4` and `pass Ana to Ben`. The pass is still red.
   - The page cuts off a long name at either end of the pitch. `Alexander-Arnold` at 0,0 reads
     `exander-Arnold`.
   - The chart shortens long names, so `Goalkeeper-left` and `Goalkeeper-right` both read
     `Goalkeeper…`.
