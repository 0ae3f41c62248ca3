#!/bin/sh
# Runs the built program, $PROGRAM, in an empty folder.
set -eu
example=$(dirname "$0")/../example

"$PROGRAM" --help | grep -q usage

code=0
"$PROGRAM" missing.json 2> err || code=$?
[ "$code" = 2 ]
grep -q 'no such file' err

"$PROGRAM" "$example/plant.json" --manual-clock < "$example/day.txt" > out
diff "$example/day.out" out

# A million readings, a second apart, in which no spike lasts for the start delay.
{
  printf 'report %s 1 found_off\n' A B C
  awk 'BEGIN { for (t = 0; t < 1000000; t++) print "time " t "\ndemand " (t % 120) * 1000 }'
} | "$PROGRAM" "$example/plant.json" --manual-clock > out
{ printf 'command %s 1 check\n' A B C; echo finished; } | diff - out
