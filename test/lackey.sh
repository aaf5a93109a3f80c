#!/bin/sh
# Does README.md's whole job with the real Lackey, and then again with a log of ten million lines.
set -e
if ! command -v cc > /dev/null || ! command -v valgrind > /dev/null; then
  echo "needs a C compiler and Valgrind" > "$SKIP_FILE"
  exit 0
fi

demo=$(dirname "$0")/../demo
cc -O1 "$demo/flows.c" -o flows

# Takes the number of packets, and that number as the report writes it.
trace_and_search() {
  array=$(valgrind --tool=lackey --trace-mem=yes --log-file=log ./flows "$1")
  "$PROGRAM" "$demo/flow.h" log --array "$array" > searched
  grep -q '^Trace: .* to 1,000 instances by 1 thread$' searched
  grep -Eq '^Unused: [1-9][0-9,]* outside the array, 0 in padding$' searched
  grep -q '^Recommended' searched
  grep -q "sizes\[256\]; *// $2 reads, $2 writes (main)$" searched
  grep -q 'owner\[64\]; *// never touched$' searched

  # A pipe is read in order on one core, and has to give what the file's ranges did.
  division=$(sed -n 's/^Division: //p' searched)
  cat log | "$PROGRAM" "$demo/flow.h" - --array "$array" --replay "$division" | diff searched -
}

trace_and_search 20000 20,000
trace_and_search 300000 300,000
test "$(wc -l < log)" -ge 10000000

code=0
"$PROGRAM" "$demo/flow.h" log --array ffff000000000000,1000 > out 2> err || code=$?
rm log
test "$code" = 1
test ! -s out
grep -q 'no access touches a field' err
