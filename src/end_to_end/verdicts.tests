// Which verdict a report gives, and whether its reason is true.
import random
import server/scenarios { CommandResult }
import ../helpers { Case, loop_over }
import ../main { advice_on, report_on, run_with, verdict_in }
import ../plain_trace
import ./common { keyed }

const two_pins =
  "struct R \{ long a, b, c, d; char idle[96]; };\n#pragma pin(a, b)\n#pragma pin(c, d)"

// Returns the verdict on a division of a record that has two small fields and a large one.
fn verdict_on(divided: Str, text: Str, pins: Str = "", options: Str = "") -> Text {
  header = "struct R \{ int a, b; char big[120]; };\n{pins}"
  verdict_in(run_with(header, text, "r.h run.trace --replay '{divided}' {options}").stdout)
}

// Pins may tie rivals together, and two pins may have the same writers.
fn contended_case(edit rng: random.Rng) -> Case {
  pins = List.filled_by(rng.below(4), k => "#pragma pin(f{2 * k}, f{2 * k + 1})\n").join("")
  declared = helpers.record_of("int f0, f1, f2, f3, f4, f5;", pins)
  thread_count = 2 + rng.below(3)
  written =
    List.filled_by(6 + rng.below(1 + rng.below(8)), k => if k < 6 { k } else { rng.below(6) })
  text = written.map(id => "0 t{rng.below(thread_count)} w f{id}\n").join("").repeat(4)
  Case {
    declared,
    traced: helpers.trace_of(declared, text),
    text,
    machine: helpers.machine_of(4, 4, 64),
  }
}

test "--replay doesn't recommend rivals in one part, unless they're pinned" with scenarios {
  text = loop_over(0, 64, "one w a") + loop_over(0, 64, "two w b")
  expect verdict_on("a b | big", text)
    == "Not recommended: this division costs 86.0% less, but different threads write a and b."
  expect verdict_on("a b | big", text, "#pragma pin(a, b)")
    == "Recommended: this division costs 86.0% less."
}

test "--replay recommends an index only for a rare part" with scenarios {
  expect verdict_on("a @ | b big", loop_over(0, 64, "t r a"))
    == "Not recommended: this division costs 82.9% less,"
      + " but a is behind an index, in a part that 64 of 64 instances touch."
  expect verdict_on("a | big b @", loop_over(0, 64, "t r a"))
    == "Not recommended: this division costs 91.4% less,"
      + " but big is behind an index, in a part that 0 of 64 instances touch."
}

test "a part that just over a quarter of the instances touch isn't rare" with scenarios {
  text = loop_over(0, 11, "t r key") + loop_over(0, 3, "t r name")
  expected = """
    Record: R, with 2 fields in 128 bytes
    Trace:  14 accesses to 11 instances by 1 thread
    Cache:  32,768 bytes for each thread, 8-way, with 64-byte lines
    Cost:   accesses + index reads + 40 * lines fetched + 40 * invalidations

    Not recommended: this division costs 34.3% less, but name is behind an index, in a part that 3 of 11 instances touch.

    // 11 rows of 16 bytes, one for each instance
    struct R_1 \{
      uint64_t key;      // 11 reads
      uint32_t index_2;  // a row of R_2
    };

    // 3 rows of 120 bytes, found through R_1.index_2
    struct R_2 \{
      char name[120];  // 3 reads
    };

                     original  divided
    accesses               14       14
    index reads             0        3
    lines fetched          14        9
    invalidations           0        0
    cost                  574      377
    bytes of memory     1,408      536

    Division: key | name @key

    """
  expect run_with(keyed, text, "r.h run.trace --replay 'key | name @key'")
    == CommandResult { stdout: expected }
}

test "--replay says how much more a dearer division costs" with scenarios {
  text = loop_over(0, 4, "t r x y")
  expected = """
    Record: R, with 2 fields in 8 bytes
    Trace:  8 accesses to 4 instances by 1 thread
    Cache:  32,768 bytes for each thread, 8-way, with 64-byte lines
    Cost:   accesses + index reads + 40 * lines fetched + 40 * invalidations

    Not recommended: this division costs 83.3% more.

    // 4 rows of 4 bytes, one for each instance
    struct R_1 \{
      int y;  // 4 reads
    };

    // 4 rows of 4 bytes, one for each instance
    struct R_2 \{
      int x;  // 4 reads
    };

                     original  divided
    accesses                8        8
    index reads             0        0
    lines fetched           1        2
    invalidations           0        0
    cost                   48       88
    bytes of memory        32       32

    Division: y | x

    """
  expect run_with("struct R \{ int x; int y; };", text, "r.h run.trace --replay 'y | x'")
    == CommandResult { stdout: expected }
}

test "the limit changes no verdict of --replay but Recommended" with scenarios {
  (divided, text, ending) = each(
    ("a b | big", loop_over(0, 64, "one w a") + loop_over(0, 64, "two w b"), "write a and b."),
    ("a @ | b big", loop_over(0, 64, "t r a"), "64 of 64 instances touch."),
    ("a b | big", "0 t r a b big[0]", "more."),
    ("a b | big", "", "the same."),
  )

  verdict = verdict_on(divided, text, options: "--max-parts 1")
  expect verdict.ends_with(ending) and verdict == verdict_on(divided, text)
}

test "the verdict says when one part can't separate two threads" with scenarios {
  expected = """
    Record: R, with 2 fields in 16 bytes
    Trace:  10 accesses to 1 instance by 2 threads
    Cache:  32,768 bytes for each thread, 8-way, with 64-byte lines
    Cost:   accesses + index reads + 40 * lines fetched + 40 * invalidations

    Keep the original: the limit of 1 is too low to separate fields that different threads write.

    // 1 row of 16 bytes, one for each instance
    struct R \{
      long a;  // 0 reads, 5 writes (x)
      long b;  // 0 reads, 5 writes (y)
    };

                     original
    accesses               10
    index reads             0
    lines fetched          10
    invalidations           9
    cost                  770
    bytes of memory        16

    Division: a b

    """
  text = "0 x w a\n0 y w b\n".repeat(5)
  expect run_with("struct R \{ long a; long b; };", text, "r.h run.trace --max-parts 1")
    == CommandResult { stdout: expected }
}

test "the verdict says when two parts can't separate three threads" with scenarios {
  expected = """
    Record: R, with 3 fields in 24 bytes
    Trace:  15 accesses to 1 instance by 3 threads
    Cache:  32,768 bytes for each thread, 8-way, with 64-byte lines
    Cost:   accesses + index reads + 40 * lines fetched + 40 * invalidations

    Keep the original: the limit of 2 is too low to separate fields that different threads write.

    // 1 row of 24 bytes, one for each instance
    struct R \{
      long a;  // 0 reads, 5 writes (x)
      long b;  // 0 reads, 5 writes (y)
      long c;  // 0 reads, 5 writes (z)
    };

                     original
    accesses               15
    index reads             0
    lines fetched          15
    invalidations          14
    cost                1,175
    bytes of memory        24

    Division: a b c

    """
  text = "0 x w a\n0 y w b\n0 z w c\n".repeat(5)
  expect run_with("struct R \{ long a; long b; long c; };", text, "r.h run.trace --max-parts 2")
    == CommandResult { stdout: expected }
}

test "two pins that the same two threads write need a part each" with scenarios {
  expect run_with(
    two_pins,
    loop_over(0, 64, "x w a c") + loop_over(0, 64, "y w b d"),
    "r.h run.trace --max-parts 1",
  ).stdout.contains("\nKeep the original: the limit of 1 is too low")
}

test "the original is shown whole when such pins are over the limit" with scenarios {
  text = loop_over(0, 8, "x w a c") + loop_over(0, 8, "y w b d")
  expected = """
    Record: R, with 5 fields in 128 bytes
    Trace:  32 accesses to 8 instances by 2 threads
    Cache:  32,768 bytes for each thread, 8-way, with 64-byte lines
    Cost:   accesses + index reads + 40 * lines fetched + 40 * invalidations

    Keep the original: the limit of 1 is too low to separate fields that different threads write.

    // 8 rows of 128 bytes, one for each instance
    struct R \{
      long a;         // 0 reads, 8 writes (x)
      long b;         // 0 reads, 8 writes (y)
      long c;         // 0 reads, 8 writes (x)
      long d;         // 0 reads, 8 writes (y)
      char idle[96];  // never touched
    };

                     original
    accesses               32
    index reads             0
    lines fetched          16
    invalidations           8
    cost                  992
    bytes of memory     1,024

    Division: a b c d idle

    """
  expect run_with(two_pins, text, "r.h run.trace --max-parts 1")
    == CommandResult { stdout: expected }
}

test "the limit isn't blamed if the original would be kept without it" with scenarios {
  expected = """
    Record: R, with 2 fields in 128 bytes
    Trace:  6 accesses to 1 instance by 2 threads
    Cache:  32,768 bytes for each thread, 8-way, with 64-byte lines
    Cost:   accesses + index reads + 40 * lines fetched + 40 * invalidations

    Keep the original: no division that was tried costs less.

    // 1 row of 128 bytes, one for each instance
    struct R \{
      char a[64];  // 0 reads, 3 writes (x)
      char b[64];  // 0 reads, 3 writes (y)
    };

                     original
    accesses                6
    index reads             0
    lines fetched           2
    invalidations           0
    cost                   86
    bytes of memory       128

    Division: a b

    """
  text = "0 x w a\n0 y w b\n".repeat(3)
  expect run_with("struct R \{ char a[64]; char b[64]; };", text, "r.h run.trace --max-parts 1")
    == CommandResult { stdout: expected }
}

test "the verdict blames the limit exactly when no partition within it is allowed" with scenarios {
  set_time_limit(120s)
  var rng = random.new(u64(each(0..100)))
  case = contended_case(edit rng)
  part_count = advice_on(case).parts.size
  allowed = helpers.partitions(case.declared.fields.size)
    .filter(divided => divided.flaw(case.declared) is none)
    .filter(divided => plain_trace.is_allowed(case.declared, case.text, divided))
  for limit in 1..part_count {
    blamed = "\nKeep the original: the limit of {limit} is too low to separate fields that different threads write.\n"
    expect report_on(case, "--max-parts {limit}").contains(blamed)
      == allowed.all(divided => divided.parts.size > limit)
  }
}
