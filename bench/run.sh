#!/bin/sh
# Runs a search on connection.h and a trace of it, and then replays the division that it prints.
#
#     awk -f bench/trace.awk > tmp/load
#     time bench/run.sh tmp/main tmp/load
set -e
record=$(dirname "$0")/connection.h
searched=$("$1" "$record" "$2")
replayed=$("$1" "$record" "$2" --replay "$(echo "$searched" | sed -n 's/^Division: //p')")
test "$searched" = "$replayed"
echo "$searched"
