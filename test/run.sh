#!/bin/sh
# Runs the built program, $PROGRAM, in an empty folder.
set -eu
example=$(dirname "$0")/../example

"$PROGRAM" --help | grep -q usage

code=0
"$PROGRAM" missing.json 2> err || code=$?
[ "$code" = 2 ]
grep -q 'no such file' err

"$PROGRAM" "$example/plant.json" --manual-clock < "$example/day.txt" > out
diff "$example/day.out" out

# A million readings, a second apart, in which no spike lasts for the start delay.
{
  printf 'report %s 1 found_off\n' A B C
  awk 'BEGIN { for (t = 0; t < 1000000; t++) print "time " t "\ndemand " (t % 120) * 1000 }'
} | "$PROGRAM" "$example/plant.json" --manual-clock > out
{ printf 'command %s 1 check\n' A B C; echo finished; } | diff - out

# A million readings with fractions, each of which expires just before the next.
{
  printf 'report %s 1 found_off\n' A B C
  awk 'BEGIN { for (t = 1; t <= 1000000; t++) print "time " t "00\ndemand 1612.5" }'
} | "$PROGRAM" "$example/plant.json" --manual-clock > out
[ "$(grep -c '^alarm no_reading$' out)" = 1000000 ]
[ "$(grep -c '^cleared no_reading$' out)" = 1000000 ]
grep -v no_reading out > rest
{ printf 'command %s 1 check\n' A B C; echo finished; } | diff - rest

# A reading whose fraction nearly fills the longest line is still just under a half.
{
  printf 'report %s 1 found_off\n' A B C
  printf 'demand 4294967295.4'
  head -c 1048000 /dev/zero | tr '\0' 9
  echo
} | "$PROGRAM" "$example/plant.json" --manual-clock > out
{ printf 'command %s 1 check\n' A B C; echo finished; } | diff - out
