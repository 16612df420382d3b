#!/bin/sh
# Runs with counts, along routes of 200,000 stops, take under ten seconds.
set -eu

# Takes the two spots that the run goes between, and when it has to arrive.
check() {
  awk -v here="$1" -v there="$2" 'BEGIN {
    print "pitch 200 by 200\nplayer Ana at 5,0 speed 5\nplayer Ben at 0,0 speed 15"
    printf "run Ben to 200,200 then 0,0 then 200,200 then 10,0"
    for (i = 0; i < 100000; i++) printf " then %s then %s", there, here
    print " in 600\npass Ana to Ben when Ben arrives"
  }' > counts.play

  # It's the processor's time that's limited, so that a busy machine doesn't fail the test.
  (ulimit -t 10; "$PROGRAM" counts.play -o counts.svg 2> report)
  grep -qF "Kicked at $3 s" report
  [ "$(tail -n 1 counts.svg)" = '</svg>' ]
}

# Legs of 2 or 3 ms.
check 10,0 10.03,0 600.00
[ "$(grep -c LATE report)" = 0 ]

# Legs whose shares are under a millisecond, so that the long ones have to make up for them.
check 10,0 10.001,0 600.00
[ "$(grep -c LATE report)" = 0 ]

# Corner to corner, which is far too long for any count.
check 0,0 200,200 3771474.50
grep -qF "Ben's run: LATE" report
