// The operands, the options and the exit codes.
import server/scenarios { CommandResult }
import ../main { refusal, run_with }
import ./common { ship, ship_trace }

test "a given division is replayed, from a file or standard input" with scenarios {
  shown = run_with(ship, ship_trace(), "r.h run.trace --replay 'x y | name'")
  expect shown.exit_code == 0 and shown.stdout.contains("\nlines fetched         128        8\n")
  expect run_with(ship, ship_trace(), "r.h - --replay 'x y | name'") == shown
}

test "the options choose the cache and the prices" with scenarios {
  options = "--cache 3K --ways 3 --line 128 --fetch-cost 10 --invalidation-cost 7"
  shown = run_with(ship, ship_trace(), "r.h run.trace --replay 'x y | name' {options}").stdout
  expect shown.contains("3,072 bytes for each thread, 3-way, with 128-byte lines")
  expect shown.contains("10 * lines fetched + 7 * invalidations")
  expect shown.contains("\ncost                  768      168\n")
}

test "the chosen cache and prices decide what separating threads saves" with scenarios {
  text = "0 tx w sent\n1 rx w got\n".repeat(4) + "2 tx r sent\n"
  expected = """
    Record: R, with 2 fields in 16 bytes
    Trace:  9 accesses to 3 instances by 2 threads
    Cache:  65,536 bytes for each thread, 256-way, with 128-byte lines
    Cost:   accesses + index reads + 10 * lines fetched + 70 * invalidations

    Recommended: this division costs 95.0% less.

    // 3 rows of 8 bytes, one for each instance
    struct R_1 \{
      long sent;  // 1 read, 4 writes (tx)
    };

    // 3 rows of 8 bytes, one for each instance
    struct R_2 \{
      long got;  // 0 reads, 4 writes (rx)
    };

                     original  divided
    accesses                9        9
    index reads             0        0
    lines fetched           9        2
    invalidations           7        0
    cost                  589       29
    bytes of memory        48       48

    Division: sent | got

    """
  options = "--cache 64K --ways 256 --line 128 --fetch-cost 10 --invalidation-cost 70"
  expect run_with("struct R \{ long sent; long got; };", text, "r.h run.trace {options}")
    == CommandResult { stdout: expected }
}

test "the help goes to standard output" with scenarios {
  shown = run_with(ship, ship_trace(), each("--help", "r.h -h"))
  expect shown.exit_code == 0 and shown.stderr.is_empty()
  expect shown.stdout.starts_with("usage: splitter [options] RECORD TRACE\nDivides a record")
  expect shown.stdout.ends_with("\n  -h, --help\n")
}

test "each mistake has its message and exit code" with scenarios {
  expect run_with(ship, ship_trace(), "run.trace run.trace --replay x")
    == refusal(1, "run.trace:1: expected a struct")
  expect run_with(ship, "0 t r x\n1 t r z", "r.h - --replay 'x y name'")
    == refusal(1, "-:2: the record has no field z")
  expect run_with(ship, ship_trace(), "r.h gone --replay 'x y name'")
    == refusal(2, "\"gone\": no such file or folder")
  expect run_with(ship, ship_trace(), "r.h run.trace --replay 'x | y name'")
    == refusal(2, "--replay: x and y are pinned together")
  expect run_with(ship, ship_trace(), "r.h run.trace --replay x --cache 2G")
    == refusal(2, "--cache takes a size such as 32K, up to 1G")
  expect run_with(ship, ship_trace(), "r.h run.trace --replay x --ways 3") == refusal(
    2,
    "--line and the number of sets, --cache / (--ways * --line), must be powers of two",
  )
}

test "an unreadable record or an unknown option is refused" with scenarios {
  expect run_with(ship, ship_trace(), "gone.h run.trace")
    == refusal(2, "\"gone.h\": no such file or folder")
  refused = run_with(ship, ship_trace(), "r.h run.trace --colour")
  expect refused.exit_code == 2 and refused.stdout.is_empty()
}
