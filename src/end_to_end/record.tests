// The record's file, with its pins.
import server/scenarios { CommandResult }
import ../helpers { loop_over }
import ../main { refusal, run_with }

test "a chain of pins keeps all of its fields in one part" with scenarios {
  header = """
    struct R \{ long key; char note[112]; int tag; int flag; };
    #pragma pin(key, tag)
    #pragma pin(tag, flag)
    """
  text = loop_over(0, 16, "t r key")
  expected = """
    Record: R, with 4 fields in 128 bytes
    Trace:  16 accesses to 16 instances by 1 thread
    Cache:  32,768 bytes for each thread, 8-way, with 64-byte lines
    Cost:   accesses + index reads + 40 * lines fetched + 40 * invalidations

    Recommended: this division costs 73.1% less.

    // 16 rows of 16 bytes, one for each instance
    struct R_1 \{
      long key;  // 16 reads
      int tag;   // never touched
      int flag;  // never touched
    };

    // 16 rows of 112 bytes, one for each instance
    struct R_2 \{
      char note[112];  // never touched
    };

                     original  divided
    accesses               16       16
    index reads             0        0
    lines fetched          16        4
    invalidations           0        0
    cost                  656      176
    bytes of memory     2,048    2,048

    Division: key tag flag | note

    """
  expect run_with(header, text, "r.h run.trace") == CommandResult { stdout: expected }
  expect run_with(header, text, "r.h run.trace --replay 'key tag | flag note'")
    == refusal(2, "--replay: tag and flag are pinned together")
}

test "an unknown type is reported with its line" with scenarios {
  header = "struct R \{\n  long key;\n  pthread_mutex_t lock;\n};\n"
  refused = run_with(header, "0 t r key\n", "r.h run.trace")
  expect refused.exit_code == 1 and refused.stdout.is_empty()
  expect refused.stderr.starts_with("splitter: r.h:3: ")
}
