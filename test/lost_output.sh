#!/bin/sh
# Output that can't be written mustn't look like a success or a crash, whatever it was.
set -e
record=$(dirname "$0")/../demo/particle.h

# Takes the arguments, and runs the program with its output on descriptor 3.
is_reported() {
  code=0
  "$PROGRAM" "$@" < /dev/null >&3 2> err || code=$?
  echo "$*: exit code $code"
  test "$code" = 3
  grep -q 'the output is incomplete' err
}

lose_each_output() {
  is_reported "$record" -
  is_reported "$record" - --replay "$("$PROGRAM" "$record" - < /dev/null | sed -n 's/^Division: //p')"
  is_reported --help
  is_reported "$record" -h
}

if [ -w /dev/full ]; then
  exec 3> /dev/full
  lose_each_output
fi

# This pipe's reader has gone.
mkfifo gone
: < gone &
exec 3> gone
wait
lose_each_output
