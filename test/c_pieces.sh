#!/bin/sh
# Has a C program write one trace twice, by the names of pieces and by their real addresses. The two
# have to give the same report, so both are read as the compiler lays the record out.
set -e
if ! command -v cc > /dev/null || [ "$(uname -sm)" != "Linux x86_64" ]; then
  echo "needs a C compiler for x86-64 Linux" > "$SKIP_FILE"
  exit 0
fi

cat > record.h <<'END'
#include <stdalign.h>
#include <stdint.h>
typedef struct { uint8_t ttl; double rtt; short ports[3]; } Hop;
struct Route { char tag; Hop hops[2][3], *last; alignas(32) char note[5]; long double weight; };
struct R { char kind; struct Route routes[2]; uint16_t grid[3][7]; Hop best, *some[3]; char end; };
END

cat > tracer.c <<'END'
#include <stdio.h>
#include <stdlib.h>
#include "record.h"

static struct R all[5];

// The name is a format for the piece's subscripts.
#define TOUCH(piece, ...) do { \
    int n = rand() % 5, thread = rand() % 3, is_write = rand() % 4 == 0; \
    fprintf(named, "%d t%d %c ", n, thread, "rw"[is_write]); \
    fprintf(named, __VA_ARGS__); \
    fprintf(named, "\n"); \
    fprintf(addressed, "t%d %c %p,%zu\n", thread, "LS"[is_write], &all[n].piece, sizeof all[n].piece); \
  } while (0)

int main(void) {
  FILE *named = fopen("named", "w"), *addressed = fopen("addressed", "w");
  for (int round = 0; round < 300; round++) {
    int a = rand() % 2, b = rand() % 2, c = rand() % 3, d = rand() % 3, e = rand() % 5;
    TOUCH(kind, "kind");
    TOUCH(routes[a].tag, "routes[%d].tag", a);
    TOUCH(routes[a].hops[b][c], "routes[%d].hops[%d][%d]", a, b, c);
    TOUCH(routes[a].hops[b][c].rtt, "routes[%d].hops[%d][%d].rtt", a, b, c);
    TOUCH(routes[a].hops[b][c].ports[d], "routes[%d].hops[%d][%d].ports[%d]", a, b, c, d);
    TOUCH(routes[a].last, "routes[%d].last", a);
    TOUCH(routes[a].note[e], "routes[%d].note[%d]", a, e);
    TOUCH(routes[a].weight, "routes[%d].weight", a);
    TOUCH(grid[c], "grid[%d]", c);
    TOUCH(grid[c][e], "grid[%d][%d]", c, e);
    TOUCH(best.ports, "best.ports");
    TOUCH(some[d], "some[%d]", d);
    TOUCH(end, "end");
    if (round % 20 > 0) continue;
    TOUCH(routes[a], "routes[%d]", a);
    TOUCH(routes[a].hops[b], "routes[%d].hops[%d]", a, b);
    TOUCH(best, "best");
  }

  printf("%p,5\n", all);
  return fclose(named) || fclose(addressed);
}
END

cc -std=c11 -w tracer.c -o tracer
array=$(./tracer)

# With lines of one byte, a piece that's one byte out changes the counts.
for line in 1 4 64; do
  "$PROGRAM" record.h named --line $line --cache 1K > by_name
  "$PROGRAM" record.h addressed --line $line --cache 1K --array "$array" > by_address
  grep -q '^Trace:  3,945 accesses' by_name
  grep -q '^Unused: 0 outside the array, 0 in padding$' by_address
  grep -v '^Unused:' by_address | diff by_name -
done
