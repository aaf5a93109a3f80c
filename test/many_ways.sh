#!/bin/sh
# Many ways mustn't take much longer than 16 do.
set -e
bench=$(dirname "$0")/../bench

# Takes the ways and then the other arguments, and writes the report. The limit leaves room for a
# busy machine.
is_quick() {
  ways=$1
  shift
  began=$(date +%s)
  "$PROGRAM" "$@" --ways 16 > report
  limit=$((8 * ($(date +%s) - began + 1)))
  echo "$ways ways have $limit seconds"
  timeout "$limit" "$PROGRAM" "$@" --ways "$ways" > report
}

# These counts came from a replay that searched every way.
awk -f "$bench/trace.awk" > trace
division=$("$PROGRAM" "$bench/connection.h" trace | sed -n 's/^Division: //p')
is_quick 16384 "$bench/connection.h" trace --cache 1M --replay "$division"
grep -Eq '^lines fetched +10,596,209 +6,662,480$' report
grep -Eq '^invalidations +1,072,797 +1,418,497$' report

# Each way of using a set has to be quick, however far back in it the line is.
echo 'struct R { char a[64]; };' > line.h

# Takes the number of instances, the threads that pass over them in turn, and r or w.
passes() {
  awk -v count="$1" -v threads="$2" -v mode="$3" 'BEGIN {
    for (n = 0; n < 1000000; n++) print n % count, "t" int(n / count) % threads, mode, "a"
  }' > trace
}

# Takes the fetches and the invalidations.
has_counts() {
  for ways in 1024 131072; do
    is_quick "$ways" line.h trace --cache 8M
    grep -Eq "^lines fetched +$1\$" report
    grep -Eq "^invalidations +$2\$" report
  done
}

passes 100000 1 r
has_counts 100,000 0
passes 200000 1 r
has_counts 1,000,000 0
passes 100000 2 w
has_counts 1,000,000 900,000
rm trace
