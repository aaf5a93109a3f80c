#!/bin/sh
# Has a C compiler confirm that the printed structs compile, and have the sizes that are printed.
set -e
if ! command -v cc > /dev/null || [ "$(uname -sm)" != "Linux x86_64" ]; then
  echo "needs a C compiler for x86-64 Linux" > "$SKIP_FILE"
  exit 0
fi

cat > record.h <<'END'
#include <stdalign.h>
#include <stdbool.h>
#include <stddef.h>
#include <stdint.h>
struct Inner { char tag; long double value; };
typedef struct { short x; bool flags[3]; } Small;
struct Outer {
  char a;
  struct Inner b[2];
  Small c, *d, e[3][2];
  alignas(64) unsigned char f[5], g;
  const char *volatile h;
  unsigned i;
  long long int j;
  _Atomic size_t k;
  int16_t l;
};
END

for division in 'a b c d e f g h i j k l' 'l d a | g c f @a | e i @d | k b @ | j h'; do
  echo '0 main w a' | "$PROGRAM" record.h - --replay "$division" > report
  {
    echo '#include "record.h"'
    awk '
      /^Record:/ { printf "_Static_assert(sizeof(struct Outer) == %d, \"Outer\");\n", $(NF - 1) }
      /^\/\/ / { size = $5 }
      /^struct / { name = "Printed_" $2; print "struct " name " {"; next }
      name { print }
      /^};/ { printf "_Static_assert(sizeof(struct %s) == %d, \"%s\");\n", name, size, name; name = "" }
    ' report
  } > check.c
  grep -q 'sizeof(struct Printed_' check.c
  cc -std=c11 -fsyntax-only check.c
done
