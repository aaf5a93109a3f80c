# Writes `count` C headers, N.h, with every kind of field and with comments wherever C allows one.
# For each it prints a line: N, the record's type and tag, and divisions of it, between semicolons.
# The other types have names that the record's parts would like to have.

# Every awk gives the same numbers with this.
function below(n) {
  state = state * 16807 % 2147483647
  return state % n
}

function one_of(list,    items) { return items[1 + below(split(list, items, ";"))] }

# What goes between two words. The comments have things in them that mustn't be read.
function gap(    kind) {
  kind = below(30)
  if (kind == 0) return "/**/"
  if (kind == 1) return " /* long hidden; */ "
  if (kind == 2) return " // long hidden; /*" eol
  if (kind == 3) return " /* //" eol "#pragma pack(1)" eol "}; struct Hidden { */ "
  if (kind == 4) return " /*/ [9] * \\" eol " **/ "
  if (kind == 5) return eol "\t"
  return " "
}

function spaced(words,    all, count, k, text) {
  count = split(words, all, " ")
  for (k = 1; k <= count; k++) text = text all[k] gap()
  return text
}

function directive(words,    kind) {
  kind = below(3)
  if (kind == 0) words = words " // a /* b"
  if (kind == 1) words = words " /* was" eol "struct Hidden { int a; }; // */"
  return eol words eol
}

# Returns a struct's members, and leaves their names in `names`.
function members(count,    text, type, align, first, stars, k) {
  field_count = 0
  while (count-- > 0) {
    type = below(4) == 0 && structs ? one_of(substr(structs, 2)) : one_of(scalars)
    if (below(4) == 0) type = one_of("const;volatile;const volatile") " " type
    else if (type !~ /Record/ && below(6) == 0) type = one_of("_Atomic " type ";" type " _Atomic")
    align = type ~ /Record/ ? 128 : 2 ^ (4 + below(4))
    if (below(8) == 0) type = one_of("alignas;_Alignas") " ( " align " ) " type
    stars = below(12) == 0
    if (stars) type = one_of("void;struct Unknown;union Record_4")
    text = text spaced(type)
    for (first = 1; first || below(4) == 0; first = 0) {
      names[++field_count] = one_of("f;int_;const_;_;struct") field_count
      if (!first) text = text spaced(",")
      if (stars || below(6) == 0) text = text spaced(one_of("*;* *;* const;* restrict;* _Atomic"))
      text = text spaced(names[field_count])
      for (k = below(5); k > 2; k--) text = text spaced("[ " (1 + below(5)) " ]")
    }
    text = text spaced(";")
  }
  return text
}

# Returns a struct's definition, and leaves its type in `defined` and any tag in `tag`.
function definition(name, count,    kind) {
  kind = below(3)
  tag = kind == 2 ? "" : name
  defined = kind == 0 ? "struct " name : name
  if (kind == 0) return spaced(defined " {") members(count) spaced("} ;")
  return spaced("typedef struct " tag " {") members(count) spaced("} " name " ;")
}

# Shuffles the fields, and starts a new part at one in `odds` of them.
function division(odds,    k, other, name, text, is_first_part) {
  for (k = field_count; k > 1; k--) {
    other = 1 + below(k)
    name = names[k]; names[k] = names[other]; names[other] = name
  }
  is_first_part = 1
  for (k = 1; k <= field_count; k++) {
    text = text " " names[k]
    if (k < field_count && below(odds) > 0) continue
    if (!is_first_part) text = text one_of("; @; @" names[1])
    if (k < field_count) text = text " |"
    is_first_part = 0
  }
  return text
}

BEGIN {
  state = 1
  scalars = "char;signed char;unsigned char;bool;_Bool;short;short int;unsigned short;int" \
    ";unsigned;signed;long;long int;long unsigned int;long long;unsigned long long int;float" \
    ";double;long double;int8_t;uint8_t;int16_t;uint16_t;int32_t;uint32_t;int64_t;uint64_t" \
    ";size_t;ssize_t;ptrdiff_t;intptr_t;uintptr_t"
  for (n = 1; n <= count; n++) {
    eol = below(4) == 0 ? "\r\n" : "\n"
    structs = ""
    text = directive("#pragma once") directive("#include <stdint.h>")
    for (inner = below(3); inner > 0; inner--) {
      text = text definition("Record_1" (inner == 2 ? "_" : ""), 1 + below(3))
      structs = structs ";" defined
    }
    text = text definition("Record", 1 + below(8))
    text = text directive("#pragma pin(" names[1] ")") directive("#include <stddef.h>")
    printf "%s", text > (n ".h")
    close(n ".h")
    print n ";" defined ";" tag ";" division(1) ";" division(4)
  }
}
