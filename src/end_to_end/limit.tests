// The limit on the number of parts, --max-parts.
import random
import server/scenarios { CommandResult }
import ../division { Division }
import ../helpers { loop_over }
import ../main { division_in, division_text, refusal, report_on, run_with }
import ../plain_trace
import ./common { check_report, keyed, priced_case }

const accounts = "struct R \{ uint8_t state; uint16_t name[60]; uint32_t key; uint64_t total; };"

fn accounts_trace() -> Text {
  loop_over(0, 24, "t r key").repeat(2)
    + loop_over(0, 8, "t w total")
    + loop_over(8, 24, "t r state")
}

test "a report that's within the limit isn't changed by it" with scenarios {
  expected = """
    Record: R, with 4 fields in 136 bytes
    Trace:  72 accesses to 24 instances by 1 thread
    Cache:  32,768 bytes for each thread, 8-way, with 64-byte lines
    Cost:   accesses + index reads + 40 * lines fetched + 40 * invalidations

    Recommended: this division costs 81.1% less.

    // 24 rows of 8 bytes, one for each instance
    struct R_1 \{
      uint32_t key;   // 48 reads
      uint8_t state;  // 16 reads
    };

    // 24 rows of 8 bytes, one for each instance
    struct R_2 \{
      uint64_t total;  // 0 reads, 8 writes (t)
    };

    // 24 rows of 120 bytes, one for each instance
    struct R_3 \{
      uint16_t name[60];  // never touched
    };

                     original  divided
    accesses               72       72
    index reads             0        0
    lines fetched          29        4
    invalidations           0        0
    cost                1,232      232
    bytes of memory     3,264    3,264

    Division: key state | total | name

    """
  limit = each("", "--max-parts 3", "--max-parts 010", "--max-parts {"9".repeat(30)}")
  expect run_with(accounts, accounts_trace(), "r.h run.trace {limit}")
    == CommandResult { stdout: expected }
}

test "fields share a part to keep to the limit" with scenarios {
  expected = """
    Record: R, with 4 fields in 136 bytes
    Trace:  72 accesses to 24 instances by 1 thread
    Cache:  32,768 bytes for each thread, 8-way, with 64-byte lines
    Cost:   accesses + index reads + 40 * lines fetched + 40 * invalidations

    Recommended: this division costs 74.6% less.

    // 24 rows of 16 bytes, one for each instance
    struct R_1 \{
      uint64_t total;  // 0 reads, 8 writes (t)
      uint32_t key;    // 48 reads
      uint8_t state;   // 16 reads
    };

    // 24 rows of 120 bytes, one for each instance
    struct R_2 \{
      uint16_t name[60];  // never touched
    };

                     original  divided
    accesses               72       72
    index reads             0        0
    lines fetched          29        6
    invalidations           0        0
    cost                1,232      312
    bytes of memory     3,264    3,264

    Division: total key state | name

    """
  expect run_with(accounts, accounts_trace(), "r.h run.trace --max-parts 2")
    == CommandResult { stdout: expected }
}

test "the original is kept if nothing within the limit beats it" with scenarios {
  expected = """
    Record: R, with 2 fields in 128 bytes
    Trace:  8 accesses to 8 instances by 1 thread
    Cache:  32,768 bytes for each thread, 8-way, with 64-byte lines
    Cost:   accesses + index reads + 40 * lines fetched + 40 * invalidations

    Keep the original: no division that was tried costs less.

    // 8 rows of 128 bytes, one for each instance
    struct R \{
      uint64_t key;    // 8 reads
      char name[120];  // never touched
    };

                     original
    accesses                8
    index reads             0
    lines fetched           8
    invalidations           0
    cost                  328
    bytes of memory     1,024

    Division: key name

    """
  expect run_with(keyed, loop_over(0, 8, "t r key"), "r.h run.trace --max-parts 1")
    == CommandResult { stdout: expected }
}

test "the limit doesn't put rivals in one part, unless they're pinned" with scenarios {
  header = "struct R \{ uint8_t a; double b; uint16_t c; };\n"
  text = loop_over(0, 16, "one w a") + loop_over(0, 16, "two w c")
  expect run_with(header, text, "r.h run.trace --max-parts 1").stdout
    .contains("\nKeep the original")
  pinned = run_with(header + "#pragma pin(a, c)", text, "r.h run.trace --max-parts 1").stdout
  expect division_text(pinned) == "b c a"
}

test "a limit is kept, and changes only a report that breaks it" (seed: u64) with scenarios {
  var rng = random.new(seed)
  case = priced_case(edit rng)
  free = report_on(case)
  part_count = division_in(free, case.declared).parts.size
  expect report_on(case, "--max-parts {part_count}") == free
  if part_count == 1 { return }

  limit = 1 + rng.below(part_count - 1)
  shown = report_on(case, "--max-parts {limit}")
  named = division_in(shown, case.declared)
  expect named.parts.size <= limit
  if shown.contains("\nKeep the original") { return }

  costs = check_report(shown, case, [division.original(case.declared), named])
  expect costs[1] < costs[0] and plain_trace.is_allowed(case.declared, case.text, named)
  expect report_on(case, "--max-parts {limit} --replay '{division_text(shown)}'") == shown
}

test "--replay prices a division that's over the limit, but doesn't recommend it" with scenarios {
  expected = """
    Record: R, with 4 fields in 136 bytes
    Trace:  72 accesses to 24 instances by 1 thread
    Cache:  32,768 bytes for each thread, 8-way, with 64-byte lines
    Cost:   accesses + index reads + 40 * lines fetched + 40 * invalidations

    Not recommended: this division costs 81.1% less, but it has 3 parts, and the limit is 2.

    // 24 rows of 8 bytes, one for each instance
    struct R_1 \{
      uint32_t key;   // 48 reads
      uint8_t state;  // 16 reads
    };

    // 24 rows of 8 bytes, one for each instance
    struct R_2 \{
      uint64_t total;  // 0 reads, 8 writes (t)
    };

    // 24 rows of 120 bytes, one for each instance
    struct R_3 \{
      uint16_t name[60];  // never touched
    };

                     original  divided
    accesses               72       72
    index reads             0        0
    lines fetched          29        4
    invalidations           0        0
    cost                1,232      232
    bytes of memory     3,264    3,264

    Division: key state | total | name

    """
  arguments = "r.h run.trace --max-parts 2 --replay 'key state | total | name'"
  expect run_with(accounts, accounts_trace(), arguments) == CommandResult { stdout: expected }
}

test "a part behind an index counts, but the index's array doesn't" with scenarios {
  text = loop_over(0, 8, "t r key") + "5 t r name\n"
  expected = """
    Record: R, with 2 fields in 128 bytes
    Trace:  9 accesses to 8 instances by 1 thread
    Cache:  32,768 bytes for each thread, 8-way, with 64-byte lines
    Cost:   accesses + index reads + 40 * lines fetched + 40 * invalidations

    Recommended: this division costs 53.9% less.

    // 8 rows of 8 bytes, one for each instance
    struct R_1 \{
      uint64_t key;  // 8 reads
    };

    // 1 row of 120 bytes, found through a separate array of uint32_t
    struct R_2 \{
      char name[120];  // 1 read
    };

                     original  divided
    accesses                9        9
    index reads             0        1
    lines fetched           9        4
    invalidations           0        0
    cost                  369      170
    bytes of memory     1,024      216

    Division: key | name @

    """
  expect run_with(keyed, text, "r.h run.trace --max-parts 2 --replay 'key | name @'")
    == CommandResult { stdout: expected }
  expect run_with(keyed, text, "r.h run.trace --max-parts 1 --replay 'key | name @'").stdout
    .contains("costs 53.9% less, but it has 2 parts, and the limit is 1.\n")
}

test "a limit that isn't a whole number from 1 up is a wrong option" with scenarios {
  limit = each("0", "0".repeat(30), "-1", "+2", "1.5", "2.0", "1e3", "0x2", "1_0", " 2", "two", "")
  expect run_with(keyed, loop_over(0, 8, "t r key"), "r.h run.trace --max-parts '{limit}'")
    == refusal(2, "--max-parts takes a whole number from 1 up")
}
