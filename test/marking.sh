#!/bin/sh
# Two full teams, with every defender marking or pressing through 500 passes, take under ten seconds.
set -eu

# Takes a kick, the ball's slowing and a wait before each pass.
check() {
  awk -v kick="$1" -v slowing="$2" -v wait="$3" 'BEGIN {
    printf "pitch 105 by 68\nkick %s\nslowing %s\n", kick, slowing
    for (i = 0; i < 11; i++) {
      printf "player A%d at %d,%d speed 6\n", i, 5 + 9 * i, 5 + (i * 23) % 60
      printf "defender D%d at %d,%d speed 5\n", i, 8 + 9 * i, 5 + (i * 37) % 60
      if (i % 4 == 0) printf "press D%d\n", i; else printf "mark D%d on A%d\n", i, i
    }
    for (i = 0; i < 500; i++) {
      printf "pass A%d to A%d wait %s\n", i % 11, (i + 1) % 11, wait
      printf "run A%d to %d,%d wait 20\n", i % 11, (i * 31) % 100, (i * 17) % 68
    }
  }' > marking.play

  # It's the processor's time that's limited, so that a busy machine doesn't fail the test.
  (ulimit -t 10; "$PROGRAM" marking.play -o marking.svg 2> report)
  [ "$(grep -cE '^pass .*: (safe|RISKY)$' report)" = 500 ]
  [ "$(grep -c '^  D0 is .* as it arrives\.$' report)" = 500 ]
  [ "$(tail -n 1 marking.svg)" = '</svg>' ]
}

check 22 2 0.5

# Slow passes to marked players, so that every harder kick has to be tried.
check 12 0.5 0.5
