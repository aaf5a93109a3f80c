#!/bin/sh
# Many ways mustn't take much longer than 16 do.
set -e
bench=$(dirname "$0")/../bench

# Takes the ways and then the other arguments, and writes the report. The limit leaves room for a
# busy machine.
is_quick() {
  ways=$1
  shift
  began=$(date +%s)
  "$PROGRAM" "$@" --ways 16 > report
  limit=$((8 * ($(date +%s) - began + 1)))
  echo "$ways ways have $limit seconds"
  timeout "$limit" "$PROGRAM" "$@" --ways "$ways" > report
}

# These counts came from a replay that searched every way.
awk -f "$bench/trace.awk" > trace
division=$("$PROGRAM" "$bench/connection.h" trace | sed -n 's/^Division: //p')
is_quick 16384 "$bench/connection.h" trace --cache 1M --replay "$division"
grep -Eq '^lines fetched +10,596,209 +6,662,480$' report
grep -Eq '^invalidations +1,072,797 +1,418,497$' report
rm trace
