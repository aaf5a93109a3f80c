#!/bin/sh
# Runs the demo through the built program, at its own size and at ten million lines.
set -e
demo=$(dirname "$0")/../demo

# Searches, and checks that a fresh replay of the printed division gives the same report.
search_and_replay() {
  awk "$@" -f "$demo/trace.awk" | "$PROGRAM" "$demo/particle.h" - > searched
  division=$(sed -n 's/^Division: //p' searched)
  awk "$@" -f "$demo/trace.awk" | "$PROGRAM" "$demo/particle.h" - --replay "$division" > replayed
  diff searched replayed
}

# README.md's first run.
echo 'struct Ship { float x; char name[120]; float y; };' > ship.h
seq -f '%g main r x y' 0 999 > ship.trace
"$PROGRAM" ship.h ship.trace > searched
sed -n '/^    Record: Ship/,/^    Division:/{s/^    //;p;}' "$demo/../README.md" | diff searched -

search_and_replay
grep -q '^Recommended: this division costs 81.1% less' searched
grep -q '^Division: .*| last_hit_time last_hit_by bounces @position |' searched

# Two threads write different fields, so they can't be in one struct, but two are enough.
awk -f "$demo/trace.awk" > trace
"$PROGRAM" "$demo/particle.h" trace --max-parts 6 | diff searched -
"$PROGRAM" "$demo/particle.h" trace --max-parts 1 > limited
grep -q '^Keep the original: the limit of 1 is too low to separate fields' limited
"$PROGRAM" "$demo/particle.h" trace --max-parts 2 > limited
grep -q '^Recommended: this division costs 65.1% less' limited
test "$(grep -c '^struct' limited)" = 2

# The search sees only a sample of this one, but the counts have to cover it all.
search_and_replay -v frames=25 -v particles=100000
grep -q '^Recommended' searched
grep -Eq '^accesses +20,327,550 +20,327,550$' searched

# A file is read in ranges on all cores, and has to give what the pipe did.
awk -v frames=25 -v particles=100000 -f "$demo/trace.awk" > trace
"$PROGRAM" "$demo/particle.h" trace --replay "$division" | diff searched -
STET_CORES=1 "$PROGRAM" "$demo/particle.h" - --replay "$division" < trace | diff searched -
rm trace

code=0
echo '0 main r nothing' | "$PROGRAM" "$demo/particle.h" - > out 2> err || code=$?
test "$code" = 1
test ! -s out
grep -q 'the record has no field nothing' err
