import ./declaration
import ./helpers { machine_of, record_of, trace_of }

test "the report shows each part, its index and its counts" {
  declared = record_of("char name[20]; double index_2; short tag;")
  traced = trace_of(declared, "0 main r index_2\n1999 io w name index_2")
  original = Counts { accesses: 3, index_reads: 0, fetches: 2000, invalidations: 7 }
  counts = Counts { accesses: 3, index_reads: 1, fetches: 500, invalidations: 0 }
  divided = notation.parse(declared, "index_2 | name @index_2 | tag @")
  expect report(
    declared,
    traced,
    machine_of(64, 8, 64),
    original,
    :division(Outcome { divided, counts }),
    advice.no_limit,
  ) == """
    Record: R, with 3 fields in 40 bytes
    Trace:  3 accesses to 2 instances by 2 threads
    Cache:  32,768 bytes for each thread, 8-way, with 64-byte lines
    Cost:   accesses + index reads + 40 * lines fetched + 40 * invalidations

    Not recommended: this division costs 75.0% less, but name is behind an index, in a part that 1 of 2 instances touch.

    // 2,000 rows of 16 bytes, one for each instance
    struct R_1 \{
      double index_2;     // 1 read, 1 write (io)
      uint32_t index_2_;  // a row of R_2
    };

    // 1 row of 20 bytes, found through R_1.index_2_
    struct R_2 \{
      char name[20];  // 0 reads, 1 write (io)
    };

    // 0 rows of 2 bytes, found through a separate array of uint32_t
    struct R_3 \{
      short tag;  // never touched
    };

                     original  divided
    accesses                3        3
    index reads             0        1
    lines fetched       2,000      500
    invalidations           7        0
    cost               80,283   20,004
    bytes of memory    80,000   40,020

    Division: index_2 | name @index_2 | tag @

    """
}

fn costing(cost: Int) -> Counts {
  Counts { accesses: cost, index_reads: 0, fetches: 0, invalidations: 0 }
}

// Takes the original's cost, and that of a division that keeps every rule, if one was found.
fn verdict_on(original: Int, other: Int?) -> Text {
  declared = record_of("int a, b;")
  traced = trace_of(declared, "")
  finding: Finding = match other {
    some(cost) =>
      :division(Outcome { divided: notation.parse(declared, "a | b"), counts: costing(cost) })
    none => :nothing_cheaper
  }

  machine = machine_of(64, 8, 64)
  decided = verdict.decide(declared, traced, machine, costing(original), finding, advice.no_limit)
  verdict_line(declared, traced, decided)
}

test "only a lower cost is recommended" {
  expect verdict_on(10_000, 9999) == "Recommended: this division costs under 0.1% less.\n"
  expect verdict_on(10_000, 1) == "Recommended: this division costs 99.9% less.\n"
  expect verdict_on(0, 0) == "Not recommended: this division costs the same.\n"
  expect verdict_on(100, 350) == "Not recommended: this division costs 250.0% more.\n"
  expect verdict_on(100, none) == "Keep the original: no division that was tried costs less.\n"
}

test "a field's writers are named, unless there are more than three" {
  declared = record_of("int a, b;")
  traced = trace_of(declared, "0 one w a b\n0 two w a b\n0 three w a b\n0 four w b\n0 four r a")
  expect traced.usage.map(used => describe_usage(traced, used))
    == ["1 read, 3 writes (one, two, three)", "0 reads, 4 writes (4 threads)"]
}

fn printed_tags(header: Str, divided: Str) -> List<Text> {
  declared = declaration.parse(header)
  (traced, parsed) = (trace_of(declared, ""), notation.parse(declared, divided))
  structs(declared, traced, parsed, Layout(declared, traced, parsed, 64))
    .map(printed => "{printed.lines()[1].words().list()[1]}")
}

test "a part doesn't take a tag that the header uses for something else" {
  expect printed_tags("struct R_1 \{ char c[9]; }; struct R \{ struct R_1 a; int b; };", "b | a")
    == ["R_1_", "R_2"]
  expect printed_tags("struct R \{ union R_2 *a; enum R_2_ *b; };", "a | b") == ["R_1", "R_2__"]
  expect printed_tags("typedef struct R_1 \{ int a, b; } R;", "a | b") == ["R_1_", "R_2"]
  expect printed_tags("struct R \{ int c; }; typedef struct \{ struct R a; } R;", "a") == ["R_"]
}

test "a single part takes the record's place" {
  expect printed_tags("struct R \{ struct R *a; int b; };", "b a") == ["R"]
  expect printed_tags("typedef struct R \{ struct R *a; int b; } R;", "b a") == ["R"]
}
