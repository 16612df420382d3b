# Passes Into Space

This program helps a youth coach to see whether a passing play will work. Arrows on a whiteboard say
nothing about timing, so here you write down your players, their speeds, their runs and their cues,
and the program works out when everything happens. It aims each pass at where the receiver will be,
and checks whether a defender could get there first. You get a short report on each pass, and an
animated picture with the risky passes highlighted.

## Your first play

A play is a text file. This one is examples/wall-pass.play, where Ana passes to Ben and runs past
Dev for the return:

    title Wall pass
    player Ana at 5,15 speed 5.5
    player Ben at 14,8 speed 5
    defender Dev at 12,14 speed 4

    pass Ana to Ben
    run Ana to 14,17 then 28,14 when Ben receives
    pass Ben to Ana wait 0.3

Run these two commands in this folder. The first builds the program as tmp/main, and you only need
it once. The second works the play out.

    stet build
    tmp/main examples/wall-pass.play -o wall-pass.svg

It saves the picture as wall-pass.svg, which you can open in any web browser, and prints this:

    pass 1 (Ana to Ben): safe
      Kicked at 0.00 s from 5.0,15.0, and received at 1.04 s at 14.0,8.0.
      Dev comes nearest, and is 1.7 m short.
    pass 2 (Ben to Ana): RISKY
      Kicked at 1.34 s from 14.0,8.0, and received at 2.13 s at 10.9,16.3.
      Dev can cut it out at 1.78 s at 12.2,12.8.
      A kick of 17 m/s would be safe.

To take that advice, change the last line to `pass Ben to Ana kick 17 wait 0.3`, and run it again.

There are five more plays in examples/, which you can run in the same way:
- In overlap.play, the last pass is risky.
- In too-early.play, the second pass is unreachable.
- In decoy.play, a run pulls a marker out of the lane.
- In on-three.play, two runners arrive on the same count.
- In stuck.play, two cues wait on each other, so the program names them and draws nothing.

## Running the program

The program calls itself `passes` in its messages. Give it the play's file, or `-` to read the play
from standard input. The report goes to standard error. The picture is an SVG, which goes to the
file that `-o` names, or else to standard output.

`-o` only replaces an ordinary file if it's empty or begins with `<svg`. Any other, such as a play,
is left untouched. It can also name a new file, a pipe or a device.

The exit code is 0 if the play was drawn, even with flagged passes or late runs. It's 1 for a
mistake in the play, and 2 for a bad option, a play that can't be read or an `-o` that's refused.
It's 3 if the picture couldn't be written.

## Writing a play

Numbers are in meters and seconds, with up to three decimal places. A place is written `x,y`, and is
measured from the top left corner. `# ` starts a comment. A line ends at LF, CR LF, CR, VT, FF,
U+0085, U+2028 or U+2029, so pasted text can have any of them.

A name is one word, and case doesn't matter. The Turkish dotted İ and dotless ı are an exception,
since neither matches any other letter. So `İlkay` isn't found as `ilkay`, or `Yıldız` as `YILDIZ`.

| Line | Meaning |
|-|-|
| `player NAME at X,Y speed S` | Where a player starts, and their top speed (0.1 to 15). |
| `defender NAME at X,Y speed S` | The same, for an opponent. Defenders can have runs too. |
| `run NAME to X,Y [then X,Y]... [speed S]` | A run, at top speed unless you give a slower one. A player who has the ball takes it along. |
| `run NAME to X,Y [then X,Y]... in SECONDS` | A run with a count: it takes that long (0.1 to 600). It can't have a `speed` too. |
| `pass NAME to NAME [kick S]` | A pass. The ball starts with whoever makes the first one. |
| `mark NAME on NAME [gap D] [speed S]` | A defender follows an attacker, no nearer than the gap (0 to 20, or else 1.5). Speed is as for a run. |
| `press NAME [gap D] [speed S]` | The same, but the defender follows the receiver of the latest pass, or at first the passer. |

Passes happen in the order that you list them, and so do each player's runs, marks and presses.
Each starts as soon as the one before it has ended, and the first starts at once. To hold one back,
end its line with `when CUE [and CUE]...`, `wait SECONDS` (up to 600), or both in that order. The
wait counts from the moment that it would otherwise start.

A cue is `NAME receives`, `NAME passes`, `NAME starts` (a run) or `NAME arrives` (at the end of
one). If that happens more than once, say which, as in `when Ben receives 2nd`.

To say "be at the cone in three", give a run a count with `in`, before any `when` and `wait`:

    run Ben to 21,3 then 28,7 in 3 when Ana receives

The count begins when the run starts. The player sets off from wherever they are, keeps one steady
pace over the whole route, and arrives when the time is up. If the route has no length, they stand
for the time. Nobody runs faster than their listed speed, so if the count is too short they go at
top speed and take longer. Whatever waits for them to arrive goes later too. If the run ends more
than 0.01 s after its count is up, the report and the picture call it late, and give its time:

    Ben's run: LATE
      Ben can't run faster than 6 m/s, so it takes 2.523 s and not 2 s.

A run is late by when it really ends, however many legs it has. A leg goes from one stop to the
next, and at top speed its time is rounded up to a millisecond. So with more than ten legs, a count
that's just right can be called late: thirty legs of 1 m at 3 m/s take 10.02 s, and not 10 s.

A mark or press has no end of its own. The defender's next line waits only for it to start, and ends
it by starting, so this marks for two seconds and then runs from wherever that left Dev:

    mark Dev on Ben
    run Dev to 30,10 wait 2

Without that `wait`, the run would end the mark as it starts, and Dev would never mark. The play is
still drawn, and the report and the picture say so:

    Dev's mark on Ben: TAKES NO TIME
      Line 5 ends it as it starts. Give that line a later cue or a wait.

Markers and pressers move in steps of 0.1 s, toward where their target was `reaction` seconds before
the step began. For each who's pressing, or marking the receiver, the report has a line such as
`Dev is 1.5 m from Ben as it arrives.`

A play can also have these settings, each on a line of its own:

| Setting | Default | Range | Meaning |
|-|-|-|-|
| `title TEXT` | Passing play | | The picture's heading. |
| `pitch L by W` | 40 by 25 | 5 to 200 | Its size, across and down. |
| `kick S` | 12 | 1 to 50 | The ball's speed as it's kicked, unless a pass gives its own. |
| `slowing A` | 2 | 0.1 to 20 | The speed that the ball loses each second. |
| `reaction T` | 0.25 | 0 to 5 | How long defenders take to react to a kick, or to the player they follow. |
| `reach D` | 0.5 | 0 to 5 | How near a defender has to be to take the ball. |

## How a pass is judged

The ball rolls straight along the ground, and is aimed at the first place where it can meet the
receiver. If it would stop before it could, the pass is **unreachable**, and the passer keeps the
ball. A pass is **risky** if a defender, who reacts and then sprints straight, could get within
reach of the ball no later than the receiver does. Otherwise it's **safe**. A risky or
unreachable pass is flagged, and the report suggests a harder kick if it finds one that's safe.

**Only passes are judged, so a dribble through a defender is never flagged.** A defender never
tackles a player who has the ball, and teammates never block a pass.

An unreachable pass says how far short of the receiver the ball would stop. They may have run on by
then, so if it reads differently, the report and the picture also give the least that it's short
while it rolls, counting the moment of the kick. That's the receiver's distance from the kick, less
the distance rolled:

    Kicked at 0.00 s, the ball would stop after 36.0 m, 9.4 m short of Ben.
    At its nearest, it's 0.7 m short.

## What's proved, and what's tested

When a rule is proved, a computer has checked that it holds for every play that's drawn, and not
just for those that somebody tried. In short, these are proved:
- Everyone goes just when their cues say, and nobody jumps or beats their listed speed.
- The ball is always with exactly one player, or traveling between two.
- A pass meets its receiver as soon as it can, and one that can't is called unreachable.
- A pass is only called safe if no defender can reach the ball at any millisecond on its way.
- A suggested kick makes its pass safe, if everyone moves just as they do now.

Reading your play's text is only tested, and so is writing the report and the picture. When cues
wait on each other, the list of them is checked on every run. All of this is about players and a
ball that behave as this page says, which real ones only roughly do.

### In full

The proofs cover working a play out: where everyone goes and when, and each pass's verdict. They
don't cover reading the play's text, or writing the report and the picture. Times are in whole
milliseconds, and places in whole micrometers.

**Proved,** for every `-o`: the picture only replaces an ordinary file that was empty or began with
`<svg` when the program last looked, and the program changes files in no other way. It looks just
before it saves, and can't see what another program writes after that. Standard output and standard
error aren't checked, and go wherever the shell sends them. That no play begins with `<svg`, and
that an old picture does get replaced, are only tested.

**Proved,** for every play that's drawn:
- Each run, mark, press and pass starts just when its cues, its turn and its wait say. It's only
  left out if something that it waits for never happens. No cues wait on each other.
- Players start where they're listed, and stand still unless they're running, marking or pressing.
  Nobody jumps, or goes faster than their listed speed.
- A run sets off from wherever its player is, and goes to each stop in order with no pause. Each
  leg, from one stop to the next, is straight and steady. A run with a speed keeps to it, with each
  leg's time rounded up to a millisecond.
- A run with a count ends just when the count is up. The exception is when it would take longer even
  at top speed, with its legs rounded up in the same way. Then it's run at top speed.
- A count is shared among the legs by their lengths, to within a millisecond each, if that can be
  done on time and within the player's speed. NOTES.md says when it can't.
- Each step of a marker or presser goes straight toward where their target was a reaction time
  before it began, as far as that line's speed and gap allow. A presser's target is the receiver of
  the latest pass kicked by that earlier moment, or else the first passer. The gap is measured from
  where they saw the target. They never step inside it, and they stand if they're already inside.
- A mark or press ends just when the defender's next line starts. If none does, it lasts at least
  until every run and pass has ended, and every kick has been reacted to.
- The marks and presses that are found to take no time are just those whose defender's next line
  starts in the same millisecond. Putting them in the report and the picture is only tested.
- At every moment the ball is with exactly one player or traveling between two. Every pass that
  starts gets a verdict. The ball makes just those passes, apart from a last one that's unreachable.
- A pass leaves from where its passer is, at the speed that the play gives. It rolls straight, slows
  steadily, and meets its receiver at the first millisecond when it can. It's called unreachable
  exactly when it would stop before it could.
- An unreachable pass has two figures: how far short it is when it stops, and the least that it's
  short at any millisecond from the kick until then. Rounding them and putting them in words is only
  tested.
- A pass is called safe exactly when it arrives, and no defender can reach the ball at any
  millisecond on the way. To allow for the moments in between, reach is stretched a little: by under
  0.2 mm at the defaults, and by 3.3 cm at most.
- A risky pass names each defender who can reach it, once, and nobody else. It gives their first
  chance and where they set off from, soonest first.
- If the play has defenders, a safe pass names the one who comes nearest, and by how much they miss.
- A suggested kick is the gentlest harder one that would be safe if everyone moved just as they do
  now, in steps of 0.5 m/s up to 25. If a flagged pass has no suggestion, none of those would be.
  Taking a suggestion changes the times of later passes, and can make one of them risky.

**Checked at run time,** for every play. If one of these checks failed, the program would stop and
draw nothing.
- When a play is refused because cues wait on each other, every wait that's part of such a circle is
  named, and no other. The search for circles isn't proved, but its answer goes through a check that
  is.
- Actions start in order of time, and nothing starts or ends twice.
- A run, mark or press doesn't ask for a `speed` above its player's, or start before their last has
  ended. A run has at least one stop.
- Only defenders mark or press, and only attackers pass, receive or are marked.
- A pass is made by whoever has the ball, to somebody else, and not before the last has arrived.

**Only tested,** on examples and on small generated plays with any slowing, reaction and reach:
- That the text is read as it's meant, including which run or pass a cue such as `Ben receives 2nd`
  stands for.
- That a play gives the same report and picture whichever line breaks it has.
- That a play that can be read never fails one of the checks above, or crashes the program.
- That the ball can't slip past a defender between two milliseconds.
- Which markers and pressers the report names as a pass arrives, and how far away they are.
- That the report and the picture name each mark or press that takes no time, in line order.
- That a run is called late just when it ends more than 0.01 s after its count is up.
- How the report gives an unreachable pass's two figures, and when it leaves out the second.
- That a pass is safe when you take its suggested kick and work the play out again.
- That the SVG shows each player and the ball where they are, and marks each pass by its verdict,
  with no safe arrow over a flagged one and no number over another.

**Only tested on examples:**
- The rest of the report's words and rounded numbers.
- The messages for mistakes and for circles of cues, and the rest of the picture.
- That the roundings of a count's legs don't add up along a long route.
- The program's speed. test/marking.sh has two full teams mark and press through 500 passes, and
  test/counts.sh has routes of 200,000 stops.

### Where to find them

The claims are at the top of `resolve` in src/timeline.stet, and their terms are in
src/promises.stet, src/schedule.stet, src/running.stet, src/pacing.stet, src/chasing.stet,
src/ball.stet and src/verdict.stet. The one about marks that take no time is on `instant_chases`,
below `resolve`, and those about saving are in src/main.stet. `stet prove` checks them all.

`stet test --scripts` runs the tests. Each module's are beside it, and src/main.tests has those of
the command's input, exit codes and saving. The files in src/plays/ run whole plays through the
command, with a file for each subject. src/fixtures.tests makes the generated plays.

src/model.tests works generated plays out again in floats, with none of the program's geometry. It
checks and then uses the program's leg times for a count, and takes each step of a marker or presser
from where the program put them.
