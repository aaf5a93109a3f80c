// Traces whose lines name their fields.
import server/scenarios { CommandResult }
import ../main { division_text, refusal, run_with }
import ./common { keyed, ship }

const routes = """
  typedef struct \{ uint8_t ttl; double rtt; } Hop;
  struct R \{
    uint32_t key;
    uint32_t sizes[256];
    Hop hops[8];
    uint16_t grid[3][40];
    Hop *next;
  };
  """

test "a trace may name pieces of fields" with scenarios {
  text = """
    0 t r key sizes[15]
    0 t w sizes[255] sizes[0]
    1 t r key hops[2].rtt hops[3]
    1 t w grid[1][2]
    2 t r key grid[1]
    3 t r key hops

    """
  expected = """
    Record: R, with 5 fields in 1,408 bytes
    Trace:  12 accesses to 4 instances by 1 thread
    Cache:  32,768 bytes for each thread, 8-way, with 64-byte lines
    Cost:   accesses + index reads + 40 * lines fetched + 40 * invalidations

    Recommended: this division costs 34.9% less.

    // 4 rows of 4 bytes, one for each instance
    struct R_1 \{
      uint32_t key;  // 4 reads
    };

    // 4 rows of 1,024 bytes, one for each instance
    struct R_2 \{
      uint32_t sizes[256];  // 1 read, 2 writes (t)
    };

    // 4 rows of 128 bytes, one for each instance
    struct R_3 \{
      Hop hops[8];  // 3 reads
    };

    // 4 rows of 248 bytes, one for each instance
    struct R_4 \{
      uint16_t grid[3][40];  // 1 read, 1 write (t)
      Hop *next;             // never touched
    };

                     original  divided
    accesses               12       12
    index reads             0        0
    lines fetched          14        9
    invalidations           0        0
    cost                  572      372
    bytes of memory     5,632    5,616

    Division: key | sizes | hops | grid next

    """
  expect run_with(routes, text, "r.h run.trace --replay 'key | sizes | hops | grid next'")
    == CommandResult { stdout: expected }
}

test "a subscript out of range is a mistake in the trace" with scenarios {
  text = "0 t r sizes[255] hops[7].ttl\n0 t r grid[2][39] next\n0 t r grid[0][40]\n"
  expect run_with(routes, text, "r.h run.trace")
    == refusal(1, "run.trace:3: expected a subscript of grid[0] from 0 to 39")
}

test "an empty trace gives no reason to divide" with scenarios {
  shown = run_with(ship, "", "r.h -")
  expect shown.exit_code == 0 and shown.stdout.contains("\nKeep the original")
  expect shown.stdout.contains("\nstruct Ship \{\n")
  expect division_text(shown.stdout) == "x name y"
}

test "the report on an empty trace has no rows and no cost" with scenarios {
  expected = """
    Record: R, with 2 fields in 128 bytes
    Trace:  0 accesses to 0 instances by 0 threads
    Cache:  32,768 bytes for each thread, 8-way, with 64-byte lines
    Cost:   accesses + index reads + 40 * lines fetched + 40 * invalidations

    Keep the original: no division that was tried costs less.

    // 0 rows of 128 bytes, one for each instance
    struct R \{
      uint64_t key;    // never touched
      char name[120];  // never touched
    };

                     original
    accesses                0
    index reads             0
    lines fetched           0
    invalidations           0
    cost                    0
    bytes of memory         0

    Division: key name

    """
  expect run_with(keyed, "", "r.h run.trace") == CommandResult { stdout: expected }
}
