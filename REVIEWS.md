# Reviews

## 2027-01-07, after runs got counts

**No bug was found.**

### What was tried
- 2,000 random plays with cues, counts, marks and presses, against a separate simulation that steps
  a millisecond at a time. They agreed on which plays have circles of cues, and on the times,
  verdicts, distances, late runs and where the SVG puts each player and the ball.
- 4,000 more with their numbers at the limits. None panicked, and every SVG was well formed. In both
  sets, every suggested kick was taken, and its pass was then safe.
- Counts at and past their limits, odd numbers, names that look like keywords or markup, other
  scripts, control characters in titles, each kind of line ending, and a play given twice.
- `-o` through links and onto the play, a full disk, and the program piped into itself.
- Two full teams marking through 100 waits of 600 s (0.8 s, 380 MB), 20,000 passes (4.4 s), and
  20,000 pressers (1.3 s). Two pictures were looked at in Chromium, in mid-play.

### For the owner to decide
NOTES.md allows the first four, but they could mislead a coach. Each play here begins:

    player Ana at 5,10 speed 5
    player Ben at 20,10 speed 6

1. **A count that's just right for top speed can be called late.** This is 18 m at 6 m/s, which
   takes 3 s:

       run Ben to 30,10 then 30,18 in 3
       pass Ana to Ben kick 15 when Ben arrives

   The report and the picture say `Ben's run: LATE`, and that he "can't run faster than 6 m/s, so it
   takes 3.001 s and not 3 s". The same 18 m in a straight line, `to 38,10 in 3`, is on time. The
   millisecond does no harm, but the warning is false, and round numbers like these can set it off.
2. **Taking a suggested kick can make a later pass risky,** and the suggestion doesn't say so.

       defender Dev at 20,18 speed 4
       defender Eli at 4,12 speed 4
       run Eli to 4,25 wait 1.5
       pass Ana to Ben kick 8
       pass Ben to Ana

   Pass 1 is risky, with "A kick of 9.5 m/s would be safe", and pass 2 is safe. With `kick 9.5`,
   pass 1 is safe and pass 2 is risky. The coach only learns that by running the play again.
3. **An odd line break can hide a defender, with no warning.** If a comment or a title ends in a
   lone CR or U+2028, as pasted text can, it swallows the next line. With `# them`, a CR,
   `defender Dev at 12,10 speed 4`, an LF and `pass Ana to Ben`, the pass is called safe. With an LF
   in place of the CR, it's risky.
4. **A dribble is never judged, and README.md doesn't say so.** Here Ana takes the ball straight
   through Dev. Nothing is flagged, and the report says that Dev "is 5.5 m short".

       defender Dev at 10,10 speed 4
       run Ana to 16,10
       pass Ana to Ben when Ana arrives

5. **Case does matter for the Turkish i.** A player called `İlkay` isn't found as `ilkay`, or
   `Yıldız` as `YILDIZ`. The play is refused, with the line and the name.
6. **Two things are hard to read in the picture.** A run out and back along one line, such as
   `run Ben to 30,10 then 20,10 in 4`, can fill in its own dashes and look solid, as a pass does. In
   a very long play, such as one with `run Ben to 25,10 in 600`, a pass's bar in the chart is
   narrower than its number, which then can't be read. The captions still have it.

The other gaps that NOTES.md names did no harm. After three legs of 1 mm, a long leg was 2.4 ms
under its share, and the run was on time.
