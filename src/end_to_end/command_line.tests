// The operands, the options and the exit codes.
import server/scenarios
import ../main { refusal, run_with }
import ./common { ship, ship_trace }

test "a given division is replayed, from a file or standard input" with scenarios {
  shown = run_with(ship, ship_trace(), "r.h run.trace --replay 'x y | name'")
  expect shown.exit_code == 0 and shown.stdout.contains("\nlines fetched         128        8\n")
  expect run_with(ship, ship_trace(), "r.h - --replay 'x y | name'") == shown
}

test "the options choose the cache and the prices" with scenarios {
  options = "--cache 3K --ways 3 --line 128 --fetch-cost 10 --invalidation-cost 7"
  shown = run_with(ship, ship_trace(), "r.h run.trace --replay 'x y | name' {options}").stdout
  expect shown.contains("3,072 bytes for each thread, 3-way, with 128-byte lines")
  expect shown.contains("10 * lines fetched + 7 * invalidations")
  expect shown.contains("\ncost                  768      168\n")
}

test "the help goes to standard output" with scenarios {
  shown = run_with(ship, ship_trace(), each("--help", "r.h -h"))
  expect shown.exit_code == 0 and shown.stderr.is_empty()
  expect shown.stdout.starts_with("usage: splitter [options] RECORD TRACE\nDivides a record")
  expect shown.stdout.ends_with("\n  -h, --help\n")
}

test "each mistake has its message and exit code" with scenarios {
  expect run_with(ship, ship_trace(), "run.trace run.trace --replay x")
    == refusal(1, "run.trace:1: expected a struct")
  expect run_with(ship, "0 t r x\n1 t r z", "r.h - --replay 'x y name'")
    == refusal(1, "-:2: the record has no field z")
  expect run_with(ship, ship_trace(), "r.h gone --replay 'x y name'")
    == refusal(2, "\"gone\": no such file or folder")
  expect run_with(ship, ship_trace(), "r.h run.trace --replay 'x | y name'")
    == refusal(2, "--replay: x and y are pinned together")
  expect run_with(ship, ship_trace(), "r.h run.trace --replay x --cache 2G")
    == refusal(2, "--cache takes a size such as 32K, up to 1G")
  expect run_with(ship, ship_trace(), "r.h run.trace --replay x --ways 3") == refusal(
    2,
    "--line and the number of sets, --cache / (--ways * --line), must be powers of two",
  )
}

test "an unreadable record or an unknown option is refused" with scenarios {
  expect run_with(ship, ship_trace(), "gone.h run.trace")
    == refusal(2, "\"gone.h\": no such file or folder")
  refused = run_with(ship, ship_trace(), "r.h run.trace --colour")
  expect refused.exit_code == 2 and refused.stdout.is_empty()
}
