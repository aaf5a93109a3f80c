#!/bin/sh
# Runs the load in TICKET.md: a search, and then a replay of the division that it prints.
#
#     awk -f bench/trace.awk > tmp/load
#     time bench/run.sh tmp/main tmp/load
set -e
record=$(dirname "$0")/connection.h
searched=$("$1" "$record" "$2")
replayed=$("$1" "$record" "$2" --replay "$(echo "$searched" | sed -n 's/^Division: //p')")
test "$searched" = "$replayed"
echo "$searched"
