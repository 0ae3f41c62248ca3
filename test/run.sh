#!/bin/sh
# Runs the built program, $PROGRAM, in an empty folder.
set -eu
example=$(dirname "$0")/../example

"$PROGRAM" --help | grep -q usage

code=0
"$PROGRAM" missing.json 2> err || code=$?
[ "$code" = 2 ]
grep -q 'no such file' err

"$PROGRAM" "$example/plant.json" --manual-clock < "$example/day.txt" > out
diff "$example/day.out" out

# A million readings, a second apart, in which no spike lasts for the start delay. Nothing starts,
# so most of that demand is unmet.
{
  printf 'report %s 1 found_off\n' A B C
  awk 'BEGIN { for (t = 0; t < 1000000; t++) print "time " t "\ndemand " (t % 120) * 1000 }'
} | "$PROGRAM" "$example/plant.json" --manual-clock > out
{ printf 'command %s 1 check\n' A B C; printf 'alarm unmet_demand\nfinished\n'; } | diff - out

# A million readings with fractions, each of which expires just before the next.
{
  printf 'report %s 1 found_off\n' A B C
  awk 'BEGIN { for (t = 1; t <= 1000000; t++) print "time " t "00\ndemand 1612.5" }'
} | "$PROGRAM" "$example/plant.json" --manual-clock > out
[ "$(grep -c '^alarm no_reading$' out)" = 1000000 ]
[ "$(grep -c '^cleared no_reading$' out)" = 1000000 ]
grep -v no_reading out > rest
{ printf 'command %s 1 check\n' A B C; printf 'alarm unmet_demand\nfinished\n'; } | diff - rest

# A reading whose fraction nearly fills the longest line is still just under a half.
{
  printf 'report %s 1 found_off\n' A B C
  printf 'demand 4294967295.4'
  head -c 1048000 /dev/zero | tr '\0' 9
  echo
} | "$PROGRAM" "$example/plant.json" --manual-clock > out
{ printf 'command %s 1 check\n' A B C; echo finished; } | diff - out

# Twins hand over 100,000 times, an hour's lead apart, and each handover is said once.
sed 's/"max_reading_age_seconds": 100/"rotate_after_seconds": 3600/' "$example/plant.json" > twins.json
{
  printf 'report A 1 found_running\nreport B 1 found_off\nreport C 1 found_off\ndemand 800\n'
  awk 'function answer(unit, words,  list, n, i) {
         n = split(words, list)
         for (i = 1; i <= n; i++) print "report", unit, 1 + ++sent[unit], list[i]
       }
       BEGIN {
         for (turn = 0; turn < 100000; turn++) {
           print "time " (2 * turn + 1) * 36 "00"
           answer(turn % 2 ? "A" : "B", "valve_open pump_running flow_confirmed chiller_running")
           answer(turn % 2 ? "B" : "A", "run_down pump_stopped valve_closed")
         }
       }'
  printf 'quit\nreport A 350002 run_down\nreport A 350003 pump_stopped\nreport A 350004 valve_closed\n'
} | "$PROGRAM" twins.json --manual-clock > out
[ "$(grep -c '^command' out)" = 700006 ]
grep -v '^command' out > rest
awk 'BEGIN { for (i = 0; i < 50000; i++) print "rotating A\nrotating B"; print "finished" }' | diff - rest

# 1,000 units queue in the reverse of their order in the file, and one is switched on in each gap.
# A skipped line marks the end of each second.
{
  sed -e 's/"max_reading_age_seconds": 100/"start_gap_seconds": 2/' -e '/"units"/q' "$example/plant.json"
  awk 'BEGIN {
         for (i = 1; i <= 1000; i++) {
           printf "{\"name\": \"%d\", \"capacity_kw\": 1000, ", i
           print "\"min_run_seconds\": 0, \"min_rest_seconds\": 0}" (i < 1000 ? "," : "]}")
         }
       }'
} > large.json
awk 'function answer(unit, words,  list, n, i) {
       n = split(words, list)
       for (i = 1; i <= n; i++) print "report", unit, ++sent[unit], list[i]
     }
     BEGIN {
       for (unit = 1; unit <= 1000; unit++) answer(unit, "found_off")
       print "demand 900000\ntime " (now = 120)
       for (unit = 1000; unit >= 1; unit--) answer(unit, "valve_open pump_running flow_confirmed")
       for (unit = 1000; unit >= 1; unit--) {
         answer(unit, "chiller_running")
         for (second = 0; second < 2; second++) print "mark\ntime", ++now
       }
       print "quit"
       for (unit = 1; unit <= 1000; unit++) answer(unit, "run_down pump_stopped valve_closed")
     }' | "$PROGRAM" large.json --manual-clock > out
awk '/^error/ { seconds++ } /start_chiller/ { print $2, seconds + 0 } /^alarm/' out > rest
awk 'BEGIN { for (i = 0; i < 1000; i++) print 1000 - i, 2 * i }' | diff - rest
