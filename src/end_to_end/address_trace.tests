// Traces of addresses, which are read with --array.
import random
import server/scenarios { CommandResult }
import ../helpers { AddressCase, random_addresses, random_case, random_division }
import ../main { after_label, division_in, last_number, refusal, report_on, run_with }
import ../notation
import ../plain
import ../plain_trace
import ./common { keyed }

const padded = "struct R \{ uint8_t state; uint64_t in; uint64_t out; char note[100]; };"

const no_accesses = "the trace has no loads or stores (Lackey needs --trace-mem=yes)"

// With the array at 1000, each kind of line outranks those above it in deciding how a run ends.
table LogLineKind | text: Str        | message: Str {
  blank           | " "              | no_accesses
  comment         | "# L 1000,1"     | no_accesses
  warning         | "--7-- L 1000,1" | no_accesses
  instruction     | "L I 1000,1"     | no_accesses
  outside         | "L 10,4"         | "no access touches a field"
  in_padding      | "M 1001,7"       | "no access touches a field"
  used            | "S 1000,1"       | ""
}

test "a Lackey log is replayed as it is" with scenarios {
  text = """
    ==77== Lackey, an example Valgrind tool
    ==77=={" "}
    I  0401ab70,3
     S 1fff000668,8
     L 04a2a00c,8
     M 04a2a018,16
    I  04a2a010,4
     L 04a2a091,7
     S 04a2a108,32
     M 04a2a20c,8
     L 04a2a190,1
     L 04a2a210,8
    ==77== Exit code:       0

    """
  expected = """
    Record: R, with 4 fields in 128 bytes
    Trace:  10 accesses to 4 instances by 1 thread
    Unused: 2 outside the array, 2 in padding
    Cache:  32,768 bytes for each thread, 8-way, with 64-byte lines
    Cost:   accesses + index reads + 40 * lines fetched + 40 * invalidations

    Recommended: this division costs 23.5% less.

    // 4 rows of 24 bytes, one for each instance
    struct R_1 \{
      uint8_t state;  // 2 reads, 1 write (main)
      uint64_t in;    // 1 read, 2 writes (main)
      uint64_t out;   // 1 read, 2 writes (main)
    };

    // 4 rows of 100 bytes, one for each instance
    struct R_2 \{
      char note[100];  // 0 reads, 1 write (main)
    };

                     original  divided
    accesses               10       10
    index reads             0        0
    lines fetched           4        3
    invalidations           0        0
    cost                  170      130
    bytes of memory       512      496

    Division: state in out | note

    """
  expect run_with(padded, text, "r.h run.trace --array 0x4a2a010,4 --replay 'state in out | note'")
    == CommandResult { stdout: expected }
}

test "addresses may name their threads, and an unused line adds none" with scenarios {
  header = "struct R \{ uint64_t hits[16]; uint32_t sent; uint32_t got; char pad[120]; };"
  text = """
    idle S 10,8
    rx M 0x7F0000,8
    tx M 0x7f0040,8
    rx M 7f0000,8
    tx S 7f0080,1
    rx S 7f0087,1
    # these have no thread
    L 7f0180,8
    L 7f0280,8
    L 7f0380,8

    """
  expected = """
    Record: R, with 4 fields in 256 bytes
    Trace:  14 accesses to 4 instances by 3 threads
    Unused: 1 outside the array, 0 in padding
    Cache:  32,768 bytes for each thread, 8-way, with 64-byte lines
    Cost:   accesses + index reads + 40 * lines fetched + 40 * invalidations

    Not recommended: this division costs 23.9% less, but different threads write sent and got.

    // 4 rows of 128 bytes, one for each instance
    struct R_1 \{
      uint64_t hits[16];  // 3 reads, 3 writes (rx, tx)
    };

    // 4 rows of 8 bytes, one for each instance
    struct R_2 \{
      uint32_t sent;  // 3 reads, 1 write (tx)
      uint32_t got;   // 3 reads, 1 write (rx)
    };

    // 4 rows of 120 bytes, one for each instance
    struct R_3 \{
      char pad[120];  // never touched
    };

                     original  divided
    accesses               14       14
    index reads             0        0
    lines fetched           7        5
    invalidations           1        1
    cost                  334      254
    bytes of memory     1,024    1,024

    Division: hits | sent got | pad

    """
  expect run_with(header, text, "r.h - --array 7F0000,4 --replay 'hits | sent got | pad'")
    == CommandResult { stdout: expected }
}

test "each visit reads an index once, and visits aren't merged" with scenarios {
  header = "struct R \{ uint32_t id; uint32_t code; char why[120]; };"
  text = """
    L 1000,4
    L 1080,4
    L 1100,4
    L 1180,4
    L 1200,4
    L 1280,4
    L 1300,4
    L 1380,4
    S 1284,12
    L 1284,4
    M 12fc,12

    """
  expected = """
    Record: R, with 3 fields in 128 bytes
    Trace:  17 accesses to 8 instances by 1 thread
    Unused: 0 outside the array, 0 in padding
    Cache:  32,768 bytes for each thread, 8-way, with 64-byte lines
    Cost:   accesses + index reads + 40 * lines fetched + 40 * invalidations

    Recommended: this division costs 62.0% less.

    // 8 rows of 8 bytes, one for each instance
    struct R_1 \{
      uint32_t id;       // 9 reads, 1 write (main)
      uint32_t index_2;  // a row of R_2
    };

    // 2 rows of 124 bytes, found through R_1.index_2
    struct R_2 \{
      uint32_t code;  // 2 reads, 2 writes (main)
      char why[120];  // 1 read, 2 writes (main)
    };

                     original  divided
    accesses               17       17
    index reads             0        6
    lines fetched           9        3
    invalidations           0        0
    cost                  377      143
    bytes of memory     1,024      312

    Division: id | code why @id

    """
  expect run_with(header, text, "r.h run.trace --array 1000,100 --replay 'id | code why @id'")
    == CommandResult { stdout: expected }
}

test "Valgrind's warnings are comments" with scenarios {
  text = """
    ==41== Lackey, an example Valgrind tool
    I  0401ab70,3
     L 04a2a000,8
    --41-- WARNING: unhandled amd64-linux syscall: 452
    --41-- You may be able to write your own handler.
     L 04a2a080,8
     S 1ffefffd58,8
     L 04a2a100,8
    --41--

    """
  expected = """
    Record: R, with 2 fields in 128 bytes
    Trace:  3 accesses to 3 instances by 1 thread
    Unused: 1 outside the array, 0 in padding
    Cache:  32,768 bytes for each thread, 8-way, with 64-byte lines
    Cost:   accesses + index reads + 40 * lines fetched + 40 * invalidations

    Recommended: this division costs 65.0% less.

    // 3 rows of 8 bytes, one for each instance
    struct R_1 \{
      uint64_t key;  // 3 reads
    };

    // 3 rows of 120 bytes, one for each instance
    struct R_2 \{
      char name[120];  // never touched
    };

                     original  divided
    accesses                3        3
    index reads             0        0
    lines fetched           3        1
    invalidations           0        0
    cost                  123       43
    bytes of memory       384      384

    Division: key | name

    """
  expect run_with(keyed, text, "r.h run.trace --array 4a2a000,3 {each("", "--max-parts 2")}")
    == CommandResult { stdout: expected }
}

test "addresses get the plain model's counts, from a search or --replay" (seed: u64)
    with scenarios {
  var rng = random.new(seed), case = random_case(edit rng)
  case.declared.pins.clear()
  AddressCase { start, count, text, .. } = random_addresses(case.declared, edit rng)
  case.text = "L {start.hex(1)},1\n{text}"
  divided = notation.format(case.declared, random_division(case.declared.fields.size, edit rng))
  shown = report_on(case, "--array {start.hex(1)},{count} {each("", "--replay '{divided}'")}")

  expected = plain_trace.addressed(case.declared, start, count, case.text)
  named = division_in(shown, case.declared)
  counts = plain.replay_lines(case.declared, expected.visits, case.machine, named)
  labels = ["accesses", "index reads", "lines fetched", "invalidations"]
  printed = labels.map(label => last_number(shown, label))
  expect printed == [counts.accesses, counts.index_reads, counts.fetches, counts.invalidations]
  expect after_label(shown, "Unused: ")
    == "{expected.outside} outside the array, {expected.in_padding} in padding"
}

test "an array may end at the last address" with scenarios {
  header = "struct R \{ uint32_t sizes[256]; };"
  text = """
    M fffffffffffff80c,4
    L fffffffffffff83e,4
    S fffffffffffffffc,65536
    L 0,8

    """
  expected = """
    Record: R, with 1 field in 1,024 bytes
    Trace:  4 accesses to 2 instances by 1 thread
    Unused: 1 outside the array, 0 in padding
    Cache:  32,768 bytes for each thread, 8-way, with 64-byte lines
    Cost:   accesses + index reads + 40 * lines fetched + 40 * invalidations

    Keep the original: no division that was tried costs less.

    // 2 rows of 1,024 bytes, one for each instance
    struct R \{
      uint32_t sizes[256];  // 2 reads, 2 writes (main)
    };

                     original
    accesses                4
    index reads             0
    lines fetched           3
    invalidations           0
    cost                  124
    bytes of memory     2,048

    Division: sizes

    """
  expect run_with(header, text, "r.h run.trace --array fffffffffffff800,2")
    == CommandResult { stdout: expected }
}

test "an array may have 2^32 records, but mayn't pass 2^64" with scenarios {
  expect run_with(
    padded,
    "L ffffffffffffff80,1",
    "r.h run.trace --array ffffff8000000000,4294967296",
  ).stdout.contains("\n// 4,294,967,296 rows of 128 bytes")
  expect run_with(padded, "", "r.h run.trace --array ffffff8000000001,4294967296")
    == refusal(2, "--array: the array would pass 2^64")
}

test "a malformed array is a wrong option" with scenarios {
  array = each("", "10", "10,", ",4", "10,0", "10,4294967297", "10,0x4", "10,+4", "10,4,4", "g,4")
  expect run_with(padded, "", "r.h run.trace --array '{array}'") == refusal(
    2,
    "--array takes a hexadecimal address and a count from 1 to 2^32, as in 4a2a010,100",
  )
}

test "a bad line is a mistake, even outside the array" with scenarios {
  text = "==77== \n L 04a2a010,1\n S 1fff000668,0\n"
  expect run_with(padded, text, "r.h run.trace --array 0x4a2a010,4")
    == refusal(1, "run.trace:3: expected a size from 1 to 65536")
  expect run_with(padded, "0 main r state", "r.h run.trace --array 0,4")
    == refusal(1, "run.trace:1: expected [THREAD] L|S|M|I ADDRESS,SIZE")
}

test "a warning hides no mistake, and counts as a line" with scenarios {
  expect run_with(keyed, " --41-- WARNING\n--41 WARNING\n", "r.h run.trace --array 0,3")
    == refusal(1, "run.trace:2: expected [THREAD] L|S|M|I ADDRESS,SIZE")
  expect run_with(keyed, "--41-- WARNING\r L 0,8\r L 80,8\n", "r.h run.trace --array 0,3")
    == refusal(1, "run.trace:1: a line has to end in LF or CR LF")
}

test "addresses that touch no field are refused" with scenarios {
  arguments = "r.h run.trace --array 0x4a2a010,4"
  text = each("I  04a2a010,3\n L 1fff000668,8\n S 04a2a011,4\n", "L 10,4", "M 4a2a011,7")
  expect run_with(padded, text, arguments) == refusal(1, "run.trace: no access touches a field")
}

test "a log that was made without --trace-mem=yes is refused" with scenarios {
  text = """
    ==41== Lackey, an example Valgrind tool
    ==41=={" "}
    ==41== Counted 1 call to main()
    ==41== Exit code:       0

    """
  expect run_with(keyed, text, "r.h run.trace --array 4a2a000,3")
    == refusal(1, "run.trace: {no_accesses}")
  expect run_with(
    keyed,
    "I  0401ab70,3\nI  0401ab73,5\n",
    "r.h - --array 4a2a000,3 --replay 'key | name'",
  ) == refusal(1, "-: {no_accesses}")
}

test "a log gets a report only if it touches a field, and otherwise the right reason" (
  kinds: List<LogLineKind>,
  highest: LogLineKind,
) with scenarios {
  kept = kinds.filter(kind => Int(kind) <= Int(highest))
  text = kept.map(kind => "{kind.text}\n").join("")
  file = each("run.trace", "-")
  options = each("", "--max-parts 1", "--replay 'state | in out note'")
  shown = run_with(padded, text, "r.h {file} --array 1000,4 {options}")
  deciding = kept.max_by(kind => Int(kind)) else LogLineKind.blank
  if deciding is :used {
    expect shown.exit_code == 0 and shown.stdout.contains("\nDivision: ")
  } else {
    expect shown == refusal(1, "{file}: {deciding.message}")
  }
}
