#!/bin/sh
# Runs two full teams through 2,000 passes and 4,000 cued runs, far more than a coach would write.
set -eu

awk 'BEGIN {
  print "pitch 105 by 68\nkick 22"
  for (i = 0; i < 11; i++) {
    printf "player A%d at %d,%d speed 6\n", i, 5 + 9 * i, 5 + (i * 23) % 60
    printf "defender D%d at %d,%d speed 5\n", i, 8 + 9 * i, 5 + (i * 37) % 60
  }
  for (i = 0; i < 2000; i++) {
    from = i % 11; to = (i + 1) % 11; n = int(i / 11) + 1
    suffix = (n % 100 >= 11 && n % 100 <= 13) || n % 10 == 0 || n % 10 > 3 ? "th" \
      : substr("stndrd", 2 * (n % 10) - 1, 2)
    cue = sprintf("when A%d passes %d%s", from, n, suffix)
    printf "pass A%d to A%d wait 0.5\n", from, to
    printf "run A%d to %d,%d %s\n", to, (i * 31) % 100, (i * 17) % 68, cue
    printf "run D%d to %d,%d %s\n", to, (i * 13) % 100, (i * 29) % 68, cue
  }
}' > large.play

"$PROGRAM" large.play -o large.svg 2> report
[ "$(grep -cE '^pass .*: (safe|RISKY)$' report)" = 2000 ]
[ "$(tail -n 1 large.svg)" = '</svg>' ]

# One circle of 20,000 runs and 5,000 small ones are all named, and a run that's stuck isn't.
awk 'BEGIN {
  for (i = 0; i < 25000; i++) {
    printf "player P%d at 1,1 speed 5\n", i
    printf "run P%d to 2,2 when P%d starts\n", i, i < 20000 ? (i + 1) % 20000 : i
  }
  print "player Stuck at 1,1 speed 5\nrun Stuck to 2,2 when P0 arrives\npass P0 to P1"
}' > circles.play

code=0
"$PROGRAM" circles.play 2> report || code=$?
[ "$code" = 1 ]
[ "$(grep -c 'these cues wait on each other' report)" = 5001 ]
[ "$(grep -c '^  line .* waits for ' report)" = 25000 ]
[ "$(grep -c Stuck report)" = 0 ]

# 100,000 marks and presses that take no time are all named, in a play whose lines end in lone CRs.
# Its pass rolls for a minute, and Eli runs away from it.
awk 'BEGIN {
  printf "pitch 200 by 200\rslowing 0.1\rplayer Ana at 0,0 speed 5\r"
  printf "player Eli at 1,0 speed 15\rdefender Dev at 9,9 speed 5\r"
  for (i = 0; i < 50000; i++) printf "mark Dev on Eli\rpress Dev\r"
  printf "run Dev to 1,1\rrun Eli to 200,0\rpass Ana to Eli kick 6\r"
}' > instant.play

"$PROGRAM" instant.play -o instant.svg 2> report
[ "$(grep -c ': TAKES NO TIME$' report)" = 100000 ]
[ "$(grep -c ': TAKES NO TIME<' instant.svg)" = 100000 ]
[ "$(tail -n 1 report)" = '  Line 100006 ends it as it starts. Give that line a later cue or a wait.' ]
grep -qF "At its nearest, it's 1.0 m short." report
