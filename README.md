# Passes Into Space

Arrows on a whiteboard say nothing about timing. Write down your players, their speeds, their runs
and their cues, and `passes` works out when everything happens. It aims each pass at where the
receiver will be, checks whether a defender could get there first, and writes an animated SVG with
the risky passes highlighted. Open the SVG in any web browser.

    stet build                                       # writes the program to tmp/main
    tmp/main examples/overlap.play -o overlap.svg    # the last pass is risky
    tmp/main examples/too-early.play > early.svg     # the second pass is unreachable
    tmp/main examples/decoy.play -o decoy.svg        # a run pulls a marker out of the lane
    tmp/main examples/on-three.play -o three.svg     # two runners arrive on the same count
    tmp/main examples/stuck.play                     # two cues wait on each other

A report on each pass goes to standard error, and `-` reads the play from standard input. The exit
code is 0 if the play was drawn, even with flagged passes or late runs, 1 for a mistake in the play,
2 for a bad option, a play that can't be read or an `-o` that would overwrite it, and 3 if the SVG
couldn't be written.

## Writing a play

    title Wall pass
    player Ana at 5,15 speed 5.5
    player Ben at 14,8 speed 5
    defender Dev at 12,14 speed 4

    pass Ana to Ben
    run Ana to 14,17 then 28,14 when Ben receives
    pass Ben to Ana wait 0.3

Its report is:

    pass 1 (Ana to Ben): safe
      Kicked at 0.00 s from 5.0,15.0, and received at 1.04 s at 14.0,8.0.
      Dev comes nearest, and is 1.7 m short.
    pass 2 (Ben to Ana): RISKY
      Kicked at 1.34 s from 14.0,8.0, and received at 2.13 s at 10.9,16.3.
      Dev can cut it out at 1.78 s at 12.2,12.8.
      A kick of 17 m/s would be safe.

Numbers are in meters and seconds, with up to three decimal places. `x,y` is measured from the top
left corner. A name is one word, case doesn't matter, and `# ` starts a comment.

| Line | Meaning |
|-|-|
| `player NAME at X,Y speed S` | Where a player starts, and their top speed (0.1 to 15). |
| `defender NAME at X,Y speed S` | The same, for an opponent. Defenders can have runs too. |
| `run NAME to X,Y [then X,Y]... [speed S]` | A run, at top speed unless you give a slower one. A player who has the ball takes it along. |
| `run NAME to X,Y [then X,Y]... in SECONDS` | A run with a count: it takes that long (0.1 to 600). It can't have a `speed` too. |
| `pass NAME to NAME [kick S]` | A pass. The ball starts with whoever makes the first one. |
| `mark NAME on NAME [gap D] [speed S]` | A defender follows an attacker, no nearer than the gap (0 to 20, or else 1.5). Speed is as for a run. |
| `press NAME [gap D] [speed S]` | The same, but the defender follows the receiver of the latest pass, or at first the passer. |

Passes happen in the order that you list them, and so do each player's runs, marks and presses.
Each starts as soon as the one before it has ended, and the first starts at once. To hold one back,
end its line with `when CUE [and CUE]...`, `wait SECONDS` (up to 600), or both in that order. The
wait counts from the moment that it would otherwise start.

A cue is `NAME receives`, `NAME passes`, `NAME starts` (a run) or `NAME arrives` (at the end of
one). If that happens more than once, say which, as in `when Ben receives 2nd`.

To say "be at the cone in three", give a run a count with `in`, before any `when` and `wait`:

    run Ben to 21,3 then 28,7 in 3 when Ana receives

The count begins when the run starts. The player sets off from wherever they are, keeps one steady
pace over the whole route, and arrives when the time is up. If the route has no length, they stand
for the time. Nobody runs faster than their listed speed, so if the count is too short they go at
top speed and arrive late. Whatever waits for them to arrive goes later too, and the report and the
picture say how long the run takes:

    Ben's run: LATE
      Ben can't run faster than 6 m/s, so it takes 2.523 s and not 2 s.

A mark or press has no end of its own. The defender's next line waits only for it to start, and ends
it by starting, so this marks for two seconds and then runs from wherever that left Dev:

    mark Dev on Ben
    run Dev to 30,10 wait 2

Markers and pressers move in steps of 0.1 s, toward where their target was `reaction` seconds before
the step began. For each who's pressing, or marking the receiver, the report has a line such as
`Dev is 1.5 m from Ben as it arrives.`

| Setting | Default | Range | Meaning |
|-|-|-|-|
| `title TEXT` | Passing play | | The picture's heading. |
| `pitch L by W` | 40 by 25 | 5 to 200 | Its size, across and down. |
| `kick S` | 12 | 1 to 50 | The ball's speed as it's kicked, unless a pass gives its own. |
| `slowing A` | 2 | 0.1 to 20 | The speed that the ball loses each second. |
| `reaction T` | 0.25 | 0 to 5 | How long defenders take to react to a kick, or to the player they follow. |
| `reach D` | 0.5 | 0 to 5 | How near a defender has to be to take the ball. |

## How a pass is judged

The ball rolls straight along the ground, and is aimed at the first place where it can meet the
receiver. If it would stop before it could, the pass is **unreachable**, and the passer keeps the
ball. A pass is **risky** if a defender, who reacts and then sprints straight, could get within
reach of the ball no later than the receiver does. Otherwise it's **safe**.

## What's proved, and what's tested

The proofs start from a play that has been read, and end at its finished timeline: each player's
track, the ball's passes, the verdicts and the times. They're in whole milliseconds and micrometers.
The claims are at the top of `resolve` in src/timeline.stet, and their terms are in
src/promises.stet, src/schedule.stet, src/running.stet, src/pacing.stet and src/chasing.stet.

**Proved,** whenever a timeline is worked out:
- Each run, mark, press and pass starts when the last of its cues has happened and the action before
  it has ended (or started, if that's a mark or press), plus its wait. It's only left out if one of
  those never happens. No cues wait on each other.
- Players start where they're listed, and stand still unless they're running, marking or pressing.
  A run sets off from wherever its player is, and goes straight and steadily to each stop in order,
  with no pause between legs. No leg or step is a jump, or faster than the player's listed speed.
- A run with a speed keeps to it, with each leg's time rounded up to a millisecond. A run with a
  count ends just when that's up, unless no legs of whole milliseconds could get the player there
  within their speed, and then it's at top speed. Each of its legs is within a millisecond of its
  share by length, whenever any such timing that's on time could be.
- A marker or presser starts each step where the last one ended. They go straight and steadily
  toward where their target was a reaction time before it began, as far as their speed and gap
  allow, rounded down to micrometers. A presser's target goes by the passes kicked by that earlier
  moment. No step beats the line's speed or ends inside the gap from where they saw the target,
  unless they were already inside it, and then they stand.
- A mark or press ends just when the defender's next line starts. If none does, it lasts at least
  until every run and pass has ended and every kick has been reacted to.
- At every moment the ball is with exactly one player or traveling between two. It makes just the
  passes in the timeline, apart from a last one that's unreachable, and every pass that starts is
  there.
- A pass leaves from where its passer is, at the speed that the play gives. It rolls straight and
  slows steadily, and arrives where its receiver is, at the first millisecond when it can. It's
  flagged as unreachable exactly when there's no such millisecond.
- A pass is called safe exactly when it arrives and no defender can touch it at any millisecond of
  its flight. A risky one names every defender who can and nobody else, each once, at their first
  chance and with where they set off from, soonest first. Reach is stretched by the hair that
  NOTES.md describes.
- For a safe pass, the defender who's said to come nearest falls short by just the distance in the
  timeline, and no defender comes nearer at any millisecond. One is named whenever the play has any.
- The kick that's suggested for a flagged pass is safe in the same sense, and is the gentlest harder
  one that is, in steps of 0.5 m/s up to 25. If none is suggested, none of those is safe.

The last four hold for the finished tracks, with all the runs, marks and presses in them. A
suggested kick is judged against those same tracks, and not against the play that you'd get by
taking it.

**Checked at run time,** on every call. If one of these checks failed, the program would stop and
draw nothing. That it never stops like that for a play that can be read is only tested.
- When a play is refused for its cues, every wait that's part of a circle is named, and no other.
  The search for circles isn't proved, but its answer goes through a check that is.
- Actions start in order of time, and nothing starts or ends twice.
- A run, mark or press doesn't ask for a `speed` above its player's, or start before their last has
  ended. A run has at least one stop.
- Only defenders mark or press, and only attackers pass, receive or are marked.
- A pass is made by whoever has the ball, to somebody else, and not before the last has arrived.

**Only tested,** on examples and on generated plays, which have any slowing, reaction and reach:
- That the text of a play is read as it's meant. The messages for mistakes are tested on examples.
- That the ball can't slip past a defender between two milliseconds. src/model.tests works whole
  plays out again in floats, with none of the program's geometry. It takes a marker's or presser's
  steps one at a time, from the program's places, and checks and then uses the program's leg times
  for a run with a count.
- Which defenders the report names as a pass arrives, and how far away they are.
- That a pass is safe when you take its suggested kick and work the play out again.
- That the SVG shows each player and the ball where they are, and marks each pass by its verdict,
  with no safe arrow over a flagged one and no number over another.

The report's words, which runs it calls late, the words that name a circle, and the rest of the
picture are tested on examples alone. So is that a count's roundings don't add up along a route, and
so is speed: test/marking.sh has two full teams mark and press through 500 passes, and
test/counts.sh has routes of 200,000 stops.
