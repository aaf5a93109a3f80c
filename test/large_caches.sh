#!/bin/sh
# A larger cache mustn't get advice that costs more, in that cache, than the default cache's does.
set -e
bench=$(dirname "$0")/../bench
awk -v lines=1500000 -f "$bench/trace.awk" > trace

report() { "$PROGRAM" "$bench/connection.h" trace "$@"; }
cost() { report "$@" | awk '$1 == "cost" { gsub(",", ""); print $NF }'; }

# Takes the options for the larger cache, and then those that both searches have.
compare() {
  larger=$1
  shift
  division=$(report "$@" | sed -n 's/^Division: //p')
  advised=$(cost "$@" $larger)
  borrowed=$(cost "$@" $larger --replay "$division")
  echo "$larger $*: $advised against $borrowed"
  test "$advised" -le "$borrowed"
}

compare '--cache 512K'
compare '--cache 128K'
compare '--cache 8M --ways 4'
compare '--cache 1M' --line 128 --invalidation-cost 200
compare '--cache 512K' --max-parts 3
rm trace
