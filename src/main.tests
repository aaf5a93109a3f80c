// Runs the real main on a simulated machine, and reads its reports, for the tests in end_to_end/.
import random
import server/scenarios { CommandResult, run_command }
import ./helpers { Case, random_division }
import ./plain_trace
import ./end_to_end/common { check_report, cost_of, priced_case, ship, ship_trace }

// Runs the tool on a machine that has the header in r.h, and the trace in run.trace. The trace is
// also its standard input, if the command line asks for that.
pub fn run_with(header: Str, text: Str, command_line: Str) -> CommandResult {
  var ran = CommandResult {}
  scenarios.run(main, autostart: false, files: [("r.h", header), ("run.trace", text)], () => {
    ran = run_command(command_line, input: if command_line.words().has("-") { text } else { "" })
  })

  ran
}

pub fn refusal(exit_code: u8, message: Str) -> CommandResult {
  CommandResult { exit_code, stderr: "splitter: {message}\n" }
}

// Runs the tool on a case, with these options as well as those for its machine.
pub fn report_on(case: Case, options: Str = "") -> Text {
  Case { declared, text, machine, .. } = case
  members = declared.fields.map(field => "{field.declaration};\n").join("")
  pins = declared.pins.map(pin => pin.map(id => declared.fields[id].name).join(", "))
  header = "struct R \{\n{members}};\n" + pins.map(pin => "#pragma pin({pin})\n").join("")
  Geometry { sets, ways, line_bytes } = machine.geometry
  cache = "--cache {sets * ways * line_bytes} --ways {ways} --line {line_bytes}"
  prices = "--fetch-cost {machine.fetch_price} --invalidation-cost {machine.invalidation_price}"
  run_with(header, text, "r.h run.trace {cache} {prices} {options}").stdout
}

// Returns the division that the tool prints for a case.
pub fn advice_on(case: Case, options: Str = "") -> Division {
  division_in(report_on(case, options), case.declared)
}

pub fn verdict_in(shown: Str) -> Text { shown.split_text("\n\n").list()[1] }

pub fn division_in(shown: Str, declared: Record) -> Division {
  notation.parse(declared, division_text(shown))
}

// The division has to be the report's last line.
pub fn division_text(shown: Str) -> Text {
  written = after_label(shown, "Division: ")
  expect shown.ends_with("\nDivision: {written}\n")
  written
}

// Returns the rest of the report's line that begins with the label.
pub fn after_label(shown: Str, label: Str) -> Text {
  line = shown.lines().first_where(each => each.starts_with(label)) else panic("no {label}")
  line[label.size..]
}

// Reads the table's last column, which is that of the printed division.
pub fn last_number(shown: Str, label: Str) -> Int {
  number_in(after_label(shown, label).words().last() else "")
}

pub fn last_cost(shown: Str) -> Int { last_number(shown, "cost") }

pub fn number_in(word: Str) -> Int {
  word.replace(",", "").to_int() else panic("{word} isn't a number")
}

test "a given division is replayed, from a file or standard input" with scenarios {
  shown = run_with(ship, ship_trace(), "r.h run.trace --replay 'x y | name'")
  expect shown.exit_code == 0 and shown.stdout.contains("\nlines fetched         128        8\n")
  expect run_with(ship, ship_trace(), "r.h - --replay 'x y | name'") == shown
}

test "the options choose the cache and the prices" with scenarios {
  options = "--cache 3K --ways 3 --line 128 --fetch-cost 10 --invalidation-cost 7"
  shown = run_with(ship, ship_trace(), "r.h run.trace --replay 'x y | name' {options}").stdout
  expect shown.contains("3,072 bytes for each thread, 3-way, with 128-byte lines")
  expect shown.contains("10 * lines fetched + 7 * invalidations")
  expect shown.contains("\ncost                  768      168\n")
}

test "each mistake has its message and exit code" with scenarios {
  expect run_with(ship, ship_trace(), "run.trace run.trace --replay x")
    == refusal(1, "run.trace:1: expected a struct")
  expect run_with(ship, "0 t r x\n1 t r z", "r.h - --replay 'x y name'")
    == refusal(1, "-:2: the record has no field z")
  expect run_with(ship, ship_trace(), "r.h gone --replay 'x y name'")
    == refusal(2, "\"gone\": no such file or folder")
  expect run_with(ship, ship_trace(), "r.h run.trace --replay 'x | y name'")
    == refusal(2, "--replay: x and y are pinned together")
  expect run_with(ship, ship_trace(), "r.h run.trace --replay x --cache 2G")
    == refusal(2, "--cache takes a size such as 32K, up to 1G")
  expect run_with(ship, ship_trace(), "r.h run.trace --replay x --ways 3") == refusal(
    2,
    "--line and the number of sets, --cache / (--ways * --line), must be powers of two",
  )
}

test "a fresh replay of the recommended division prints the same report" with scenarios {
  shown = run_with(ship, ship_trace(), "r.h run.trace")
  expect division_text(shown.stdout) == "x y | name"
  expect run_with(ship, ship_trace(), "r.h run.trace --replay 'x y | name'") == shown
}

test "an unreadable record or an unknown option is refused" with scenarios {
  expect run_with(ship, ship_trace(), "gone.h run.trace")
    == refusal(2, "\"gone.h\": no such file or folder")
  refused = run_with(ship, ship_trace(), "r.h run.trace --colour")
  expect refused.exit_code == 2 and refused.stdout.is_empty()
}

test "the help goes to standard output" with scenarios {
  shown = run_with(ship, ship_trace(), each("--help", "r.h -h"))
  expect shown.exit_code == 0 and shown.stderr.is_empty()
  expect shown.stdout.starts_with("usage: splitter [options] RECORD TRACE\nDivides a record")
  expect shown.stdout.ends_with("\n  -h, --help\n")
}

test "--replay prints the plain model's table and verdict" (seed: u64) with scenarios {
  var rng = random.new(seed), case = priced_case(edit rng)
  case.declared.pins.clear()
  divided = random_division(case.declared.fields.size, edit rng)
  written = notation.format(case.declared, divided)
  max_parts = 1 + rng.below(4)
  limit = each("", "--max-parts {max_parts}")
  shown = report_on(case, "--replay '{written}' {limit}")
  expect division_text(shown) == written

  costs = check_report(shown, case, [division.original(case.declared), divided])
  is_allowed = plain_trace.is_allowed(case.declared, case.text, divided)
    and (limit.is_empty() or divided.parts.size <= max_parts)
  expect shown.contains("\nRecommended: ") == (is_allowed and costs[1] < costs[0])
  if costs[0] == costs[1] { return }
  tenths = (costs[1] - costs[0]).abs() * 1000 / costs[0]
  amount = if tenths == 0 { "under 0.1" } else { "{tenths / 10}.{tenths % 10}" }
  ending = if costs[1] > costs[0] { "more." } else if is_allowed { "less." } else { "less, but " }
  expect shown.contains("costs {amount}% {ending}")
}

test "a search prints the plain model's table for the division it names" (seed: u64)
    with scenarios {
  var rng = random.new(seed)
  case = priced_case(edit rng)
  shown = report_on(case)
  named = division_in(shown, case.declared)
  original = division.original(case.declared)
  if shown.contains("\nKeep the original") {
    expect named == original and not shown.contains("\nRecommended: ")
    _ = check_report(shown, case, [original])
  } else {
    costs = check_report(shown, case, [original, named])
    expect costs[1] < costs[0] and shown.contains("\nRecommended: ")
  }
}

test "a larger cache gets its own counts, and advice as cheap as the default cache's" (seed: u64)
    with scenarios {
  var rng = random.new(seed), case = priced_case(edit rng)
  case.machine.geometry = Geometry { sets: 64, ways: 8, line_bytes: 64 }
  usual = advice_on(case)

  case.machine.geometry = Geometry { sets: 1024, ways: 1, line_bytes: 64 }
  shown = report_on(case)
  named = division_in(shown, case.declared)
  expect last_cost(shown) == cost_of(case, named)
  expect last_cost(shown) <= cost_of(case, usual)
}
