#!/bin/sh
# Damages a header in many small ways. If the program still takes it, a C compiler has to as well,
# and has to give the record the same size.
set -e
if ! command -v cc > /dev/null || [ "$(uname -sm)" != "Linux x86_64" ]; then
  echo "needs a C compiler for x86-64 Linux" > "$SKIP_FILE"
  exit 0
fi

accepted=0

check() {
  code=0
  "$PROGRAM" damaged.h - < /dev/null > report 2> refusal || code=$?
  if [ "$code" = 1 ]; then return; fi
  test "$code" = 0
  accepted=$((accepted + 1))
  size=$(sed -n 's/^Record: R, .* in \([0-9]*\) bytes$/\1/p' report)
  printf '#include "damaged.h"\n_Static_assert(sizeof(struct R) == %s, "");\n' "$size" > check.c
  cc -std=c11 -w -fsyntax-only check.c || { cat -v damaged.h; exit 1; }
}

# It has no pointer, since one may point to any name, which could be a typedef from an #include.
cat > whole.h <<'END'
# pragma once
#include <stddef.h>
struct R { // x
  long a; /* y */
  char b[2];
};
#pragma pin(a, b)
END

# At each place, a byte is lost, or something is put in that could move the end of a line. The
# header's name is left alone, since the program doesn't look for that file.
name_start=$(head -n 2 whole.h | sed 's/<.*//' | wc -c)
name_end=$(head -n 2 whole.h | wc -c)
for at in $(seq 0 $((name_start - 2))) $(seq $((name_end - 1)) $(($(wc -c < whole.h) - 1))); do
  { head -c "$at" whole.h; tail -c +$((at + 2)) whole.h; } > damaged.h
  check
  for extra in '\n' '\r' '\\' '\\\n' '//\n' '/*\n*/'; do
    { head -c "$at" whole.h; printf "$extra"; tail -c +$((at + 1)) whole.h; } > damaged.h
    check
  done
done

# Any byte may come between a comment's backslash and the end of its line.
for byte in $(seq 0 255); do
  printf "struct R { int a; // \\\\\\$(printf %03o "$byte")\\n long b;\\n};\\n" > damaged.h
  check
done

# Most of this is harmless, so refusing it all wouldn't do.
test "$accepted" -ge 300
