fn shape_of(member: Str) -> (Int, Int) {
  shape = parse("struct Inner \{ char a; short b[2]; }; struct R \{ {member}; };").fields[0].shape
  (shape.size, shape.align)
}

fn mistake(text: Str) -> Text {
  _ = parse(text) catch e { return "{e.line}: {e.message}" }
  "accepted"
}

test "fields have the sizes and alignments of 64-bit C" {
  expect shape_of("unsigned char a") == (1, 1)
  expect shape_of("unsigned a") == (4, 4)
  expect shape_of("const long long int a") == (8, 8)
  expect shape_of("_Atomic uint64_t a") == (8, 8)
  expect shape_of("long double a") == (16, 16)
  expect shape_of("uint16_t a[3][5]") == (30, 2)
  expect shape_of("struct Unknown *a[2]") == (16, 8)
  expect shape_of("struct Inner a[2]") == (12, 2)
  expect shape_of("alignas(32) char a[5]") == (5, 32)
}

test "the last struct is the record, and each field keeps its own declaration" {
  found = parse(`
    typedef struct { float x, y; } Point;  // a comment
    typedef struct Tag { Point at; char *const name, /* another */ initial[2]; } Ship;
    `)
  expect found.name == "Ship" and found.size() == 24
  expect found.fields.map(field => field.declaration)
    == ["Point at", "char *const name", "char initial[2]"]
}

test "a mistake is reported with its line" {
  expect mistake("") == "1: expected a struct"
  expect mistake("struct R \{\n};") == "1: R has no fields"
  expect mistake("struct R \{\nint a;\nchar a; };") == "3: a is declared twice"
  expect mistake("struct R \{\nMutex lock; };") == "2: the size of Mutex isn't known"
  expect mistake("struct R \{ struct R inner; };") == "1: the size of struct R isn't known"
  expect mistake("struct R \{ void (*f)(int); };") == "1: write this pointer as void *"
  expect mistake("struct P \{ int x, y; }; struct R \{ _Atomic struct P p; };")
    == "1: the size of _Atomic struct P isn't known"
  expect mistake("struct R \{ int a; };\n/* open\n#pragma pin(a)") == "2: expected a struct"
  expect mistake("struct R \{ int a : 3; };") == "1: bit fields aren't supported"
  expect mistake("struct R \{ union \{ int a; } b; };")
    == "1: a type can't be declared inside the record"
  expect mistake("struct R \{ alignas(3) int a; };") == "1: expected a power of two"
  expect mistake("struct R \{ int a;") == "1: expected a name"
  expect mistake("struct R \{ int a; }; struct R \{ int b; };") == "1: struct R is declared twice"
}

test "an array's length is a positive decimal number" {
  expect mistake(
    "struct R \{ char a[{each("", "0", "010", "N", "-1", "99999999999999999999")}]; };"
  ) == "1: expected a decimal number from 1 to 67108864"
}

test "a record can have 64 MiB and no more" {
  expect parse("struct R \{ char a[67108864]; };").size() == 1 << 26
  expect mistake("struct R \{ char a[67108864], b; };") == "1: R is larger than 64 MiB"
  expect mistake("struct R \{ int a[67108864][67108864]; };") == "1: a is larger than 64 MiB"
}

test "a damaged declaration doesn't panic" (position: u8, new_byte: u8?) {
  var text = copy `typedef struct T { alignas(8) const int *a[2], b; /* c */ } R;`.bytes
  at = Int(position) % text.size
  if new_byte is some(byte) { text[at] = byte } else { text.truncate(at) }
  _ = mistake(text.utf8_lossy())
}

test "pins can come before or after the record" {
  found = parse(`
    #pragma once
    #include <stdint.h>
    #pragma pin(c, a)
    struct R { int a, b, c; };
    #pragma pin(b, c)
    `)
  expect found.pins == [[2, 0], [1, 2]]
}

test "an unknown pinned field or directive is refused" {
  expect mistake("struct R \{ int a; };\n#pragma pin(a, b)") == "2: R has no field b"
  expect mistake("{each("#pragma pack(1)", "#define N 4", "#if 0")}\nstruct R \{ int a; };")
    == "1: expected #include, #pragma once or #pragma pin"
}

test "a line end that would move a comment's end is refused" {
  joined = "2: C would join this comment's line to the next"
  ending = each("\\\n", "\\\r\n", "\\ \n", "\\\u{b}\n", "\\\0\n", "??/\n")
  expect mistake("struct R \{\n int a; // in C:{ending} long b;\n};") == joined
  expect mistake("struct R \{\n int a; /* *{ending}/ long b; /* */\n};") == joined
  expect mistake("struct R \{\n int a; // a\r long b;\n};") == "2: a line has to end in LF or CR LF"
  expect parse("struct R \{\r\n int a; /* /{ending} long b; */\r\n};").fields.size == 1
}

test "a comment that begins after a directive hides what's in it" {
  directive = each(
    "#include <a//b.h>",
    `#include "a/*b.h"`,
    "#include NAME",
    "#pragma once",
    "#pragma pin(a)",
  )
  expect parse("struct R \{ int a; };\n{directive} /* was\nstruct S \{ long a; }; // */\n").name
    == "R"
  expect parse("{directive} /* one\n two */ // three\r\nstruct R \{ int a; };").name == "R"
  expect mistake("struct R \{ int a; };\n{directive} /* open") == "2: the comment has no end"
}

test "a directive has its line to itself" {
  start = "struct R \{ int a; };\n{each("#include <a.h>", "#pragma once", "#pragma pin(a)")}"
  message = "expected the end of the directive's line"
  expect mistake("{start} {each("", "\\\n")}struct S \{ long a; };") == "2: {message}"
  expect mistake("{start} /*\n*/ struct S \{ long a; };") == "3: {message}"
}

test "a directive doesn't follow a struct on its line, or run on to the next" {
  expect mistake("struct R \{ int a; };{each(" ", "\u{c}", " /*\n*/ ")}#pragma once")
    .ends_with(": a directive has to begin its line")
  line_end = each("\n", " // note\r\n")
  broken = each("#|include <a.h>", "#pragma|once", "#pragma pin(a,|a)", "#pragma pin(a|)")
  expect mistake("struct R \{ int a; };\n{broken.replace("|", line_end)}")
    == "2: a directive has to be on one line"
}

test "an #include names a header" {
  expect mistake("#include{each("", " <a.h", ` "a.h`)}\nstruct R \{ int a; };")
    == "1: expected a header's name"
}

test "what a C compiler wouldn't take as a field isn't given a size" {
  number = each("unsigned float", "signed long double", "signed unsigned")
  expect mistake("struct R \{ {number} a; };") == "1: {number} isn't a type"
  type_name = each("void", "__int128", "int_fast16_t", "uint_fast32_t")
  expect mistake("struct R \{ {type_name} a; };") == "1: the size of {type_name} isn't known"
  expect mistake("struct R \{ alignas(4) char a, *b; };") == "1: b needs an alignment of 8"
  member =
    each("double _Complex", "unsigned __int128", "int static", "int a, const", "restrict int a")
  expect mistake("struct R \{ {member}; };") == "1: expected a name"
}

test "a number's words can come in any order, and stdint.h has more than its exact widths" {
  expect shape_of("int unsigned short a") == (2, 2)
  expect shape_of("unsigned const int a") == (4, 4)
  expect shape_of("uintmax_t a") == (8, 8)
  expect shape_of("int_least16_t a") == (2, 2)
}

test "a pointer can't be to a number that C doesn't have" {
  type_name = each("unsigned float", "signed unsigned", "long char")
  expect mistake("struct R \{ {type_name} *a; };") == "1: {type_name} isn't a type"
}

// From section 6.7.2 of C11, which lets each one's words come in any order.
table c_number_size(sorted_words: Str) -> Int? {
  "char" or "char signed" or "char unsigned" => 1
  "short" or "short signed" or "int short" or "int short signed" => 2
  "short unsigned" or "int short unsigned"   => 2
  "int" or "signed" or "int signed" or "unsigned" or "int unsigned" or "float" => 4
  "long" or "long signed" or "int long" or "int long signed" => 8
  "long unsigned" or "int long unsigned"     => 8
  "long long" or "long long signed" or "int long long" or "int long long signed" => 8
  "long long unsigned" or "int long long unsigned" or "double" => 8
  "double long"                              => 16
  else                                       => none
}

fn size_of(member: Str) -> Int? {
  shape_of(member).0 catch _ { none }
}

test "any four words for a number are taken exactly when C takes them" {
  choices: List<Text> = [
    "", "const", "signed", "unsigned", "char", "short", "int", "long", "float", "double",
  ]
  for n in 0..10_000 {
    words = [1, 10, 100, 1000].map(place => choices[n / place % 10])
    size = c_number_size(words.filter(word => word != "" and word != "const").sorted().join(" "))
    written = words.join(" ")
    expect size_of("{written} a") == size
    expect size_of("{written} *a") == size.map(_ => 8)
  }
}
