#!/bin/sh
# Has a C compiler confirm that the printed structs compile and have the sizes that are printed, and
# that their fields have the types that it reads in the header.
set -e
if ! command -v cc > /dev/null || [ "$(uname -sm)" != "Linux x86_64" ]; then
  echo "needs a C compiler for x86-64 Linux" > "$SKIP_FILE"
  exit 0
fi

cat > record.h <<'END'
#include <stdalign.h>
#include <stdbool.h>
#include <stddef.h>
#include <stdint.h>
struct Inner { char tag; long double value; };
typedef struct { short x; bool flags[3]; } Small;
struct Outer {
  char a;
  struct Inner b[2];
  Small c, *d, e[3][2];
  alignas(64) unsigned char f[5], g;
  const char *volatile h;
  unsigned i;
  long long int j;
  _Atomic size_t k;
  int16_t l;
};
END

# Takes a header, its record's type, its record's tag and a division. The structs are compiled as
# they're printed, apart from one that's meant to replace the record.
check() {
  "$PROGRAM" "$1" - --replay "$4" < /dev/null > report
  awk -v header="$1" -v record="$2" -v tag="$3" -v division="$4" '
    function assert(fact) { facts = facts "_Static_assert(" fact ", \"" header "\");\n" }
    BEGIN {
      split("stdalign stdbool stddef stdint sys/types", includes, " ")
      for (k in includes) print "#include <" includes[k] ".h>"
      print "#include \"" header "\""
    }
    /^(Record:|\/\/ )/ { gsub(",", "") }
    /^Record:/ { assert("sizeof(" record ") == " $(NF - 1)) }
    /^\/\/ / { size = $5 }
    /^struct / {
      name = "struct " ($2 == tag && !index(division, "|") ? "Replacement" : $2)
      print name " {"
      next
    }
    name { print }
    name && /never touched/ {
      field = $0
      sub(/[[;].*/, "", field)
      sub(/.*[ *]/, "", field)
      printed = "((" name " *)0)->" field
      declared = "((" record " *)0)->" field
      assert("_Generic(&" printed ", __typeof__(&" declared "): 1)")
      assert("__alignof__(" printed ") == __alignof__(" declared ")")
    }
    /^};/ { assert("sizeof(" name ") == " size); name = "" }
    END { printf "%s", facts }
  ' report > check.c
  test "$(grep -c 'sizeof(' check.c)" = $((1 + $(echo "$4" | tr '|' '\n' | wc -l)))
  grep -q '_Generic' check.c
  cc -std=c11 -w -fsyntax-only check.c
}

check record.h 'struct Outer' Outer 'a b c d e f g h i j k l'
check record.h 'struct Outer' Outer 'l d a | g c f @a | e i @d | k b @ | j h'

# Every number that the compiler's own stdint.h has, but for four whose size depends on the C library.
types=$(echo '#include <stdint.h>' | cc -E - | grep -Eow 'u?int[a-z0-9_]*_t' | sort -u |
  grep -Ev 'fast(16|32)')
for type in $types; do
  echo "struct Number { char a; $type b; };" > number.h
  check number.h 'struct Number' Number 'a | b'
done
test "$(echo "$types" | wc -l)" -ge 24

# A division names every field that was written, so one that's missed or imagined is refused.
awk -v count=150 -f "$(dirname "$0")/headers.awk" > cases
test "$(wc -l < cases)" = 150
while IFS=';' read -r n record tag apart grouped; do
  check "$n.h" "$record" "$tag" "$apart"
  check "$n.h" "$record" "$tag" "$grouped"
done < cases
