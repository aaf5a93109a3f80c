// These tests run the real main on a simulated machine.
import random
import server/scenarios { CommandResult, run_command }
import ./helpers { Case, random_case, random_division }
import ./plain
import ./plain_trace

const ship = "struct Ship \{ float x; char name[120]; float y; };\n#pragma pin(x, y)\n"

fn sweep() -> Text { List.filled_by(64, n => "{n} main r x y\n").join("") }

fn with_tool(scene: fn()) {
  scenarios.run(main, autostart: false, files: [("ship.h", ship), ("sweep", sweep())], scene)
}

fn refusal(exit_code: u8, message: Str) -> CommandResult {
  CommandResult { exit_code, stderr: "splitter: {message}\n" }
}

test "a given division is replayed, from a file or standard input" with scenarios {
  with_tool(() => {
    shown = run_command("ship.h sweep --replay 'x y | name'")
    expect shown.exit_code == 0 and shown.stdout.contains("\nlines fetched         128        8\n")
    expect run_command("ship.h - --replay 'x y | name'", input: sweep()) == shown
  })
}

test "the options choose the cache and the prices" with scenarios {
  with_tool(() => {
    options = "--cache 3K --ways 3 --line 128 --fetch-cost 10 --invalidation-cost 7"
    shown = run_command("ship.h sweep --replay 'x y | name' {options}").stdout
    expect shown.contains("3,072 bytes for each thread, 3-way, with 128-byte lines")
    expect shown.contains("10 * lines fetched + 7 * invalidations")
    expect shown.contains("\ncost                  768      168\n")
  })
}

test "each mistake has its message and exit code" with scenarios {
  with_tool(() => {
    expect run_command("sweep sweep --replay x") == refusal(1, "sweep:1: expected a struct")
    expect run_command("ship.h - --replay 'x y name'", input: "0 t r x\n1 t r z")
      == refusal(1, "-:2: the record has no field z")
    expect run_command("ship.h gone --replay 'x y name'")
      == refusal(2, "\"gone\": no such file or folder")
    expect run_command("ship.h sweep --replay 'x | y name'")
      == refusal(2, "--replay: x and y are pinned together")
    expect run_command("ship.h sweep --replay x --cache 2G")
      == refusal(2, "--cache takes a size such as 32K, up to 1G")
    expect run_command("ship.h sweep --replay x --ways 3") == refusal(
      2,
      "--line and the number of sets, --cache / (--ways * --line), must be powers of two",
    )
  })
}

test "a fresh replay of the recommended division prints the same report" with scenarios {
  with_tool(() => {
    shown = run_command("ship.h sweep")
    expect shown.stdout.ends_with("\nDivision: x y | name\n")
    expect run_command("ship.h sweep --replay 'x y | name'") == shown
  })
}

// Returns the verdict on a division of a record that has two small fields and a large one.
fn verdict_on(divided: Str, text: Str, pins: Str = "") -> Text {
  var shown = ""
  header = "struct R \{ int a, b; char big[120]; };\n{pins}"
  scenarios.run(main, autostart: false, files: [("r.h", header), ("trace", text)], () => {
    shown = run_command("r.h trace --replay '{divided}'").stdout
  })

  shown.split_text("\n\n").list()[1]
}

fn each_instance(action: Str) -> Text { List.filled_by(64, n => "{n} {action}\n").join("") }

test "--replay doesn't recommend rivals in one part, unless they're pinned" with scenarios {
  text = each_instance("one w a") + each_instance("two w b")
  expect verdict_on("a b | big", text)
    == "Not recommended: this division costs 86.0% less, but different threads write a and b."
  expect verdict_on("a b | big", text, "#pragma pin(a, b)")
    == "Recommended: this division costs 86.0% less."
}

test "--replay recommends an index only for a rare part" with scenarios {
  expect verdict_on("a @ | b big", each_instance("t r a"))
    == "Not recommended: this division costs 82.9% less,"
      + " but a is behind an index, in a part that 64 of 64 instances touch."
  expect verdict_on("a | big b @", each_instance("t r a"))
    == "Not recommended: this division costs 91.4% less,"
      + " but big is behind an index, in a part that 0 of 64 instances touch."
}

test "an empty trace gives no reason to divide" with scenarios {
  with_tool(() => {
    shown = run_command("ship.h -", input: "")
    expect shown.exit_code == 0 and shown.stdout.contains("\nKeep the original")
    expect shown.stdout.contains("\nstruct Ship \{\n")
    expect shown.stdout.ends_with("\nDivision: x name y\n")
  })
}

test "an unreadable record or an unknown option is refused" with scenarios {
  with_tool(() => {
    expect run_command("gone.h sweep") == refusal(2, "\"gone.h\": no such file or folder")
    refused = run_command("ship.h sweep --colour")
    expect refused.exit_code == 2 and refused.stdout.is_empty()
  })
}

// Runs the tool on a case, with these options as well as those for its machine.
fn report_on(case: Case, options: Str) -> Text {
  Case { declared, text, machine, .. } = case
  members = declared.fields.map(field => "{field.declaration};\n").join("")
  pins = declared.pins.map(pin => pin.map(id => declared.fields[id].name).join(", "))
  header = "struct R \{\n{members}};\n" + pins.map(pin => "#pragma pin({pin})\n").join("")
  Geometry { sets, ways, line_bytes } = machine.geometry
  cache = "--cache {sets * ways * line_bytes} --ways {ways} --line {line_bytes}"
  prices = "--fetch-cost {machine.fetch_price} --invalidation-cost {machine.invalidation_price}"
  var shown = ""
  scenarios.run(main, autostart: false, files: [("r.h", header), ("trace", text)], () => {
    shown = run_command("r.h trace {cache} {prices} {options}").stdout
  })

  shown
}

// Returns the rest of the report's line that begins with the label.
fn after_label(shown: Str, label: Str) -> Text {
  line = shown.lines().first_where(each => each.starts_with(label)) else panic("no {label}")
  line[label.size..]
}

// Compares the report's table and its structs with the plain model's, and returns the costs.
fn check_report(shown: Str, case: Case, divisions: [Division]) -> List<Int> {
  Case { declared, text, machine, .. } = case
  counts = divisions.map(divided => plain.replay(declared, text, machine, divided))
  costs = counts.map(each => {
    each.accesses
      + each.index_reads
      + each.fetches * machine.fetch_price
      + each.invalidations * machine.invalidation_price
  })

  rows: List<(Text, List<Int>)> = [
    ("accesses", counts.map(each => each.accesses)),
    ("index reads", counts.map(each => each.index_reads)),
    ("lines fetched", counts.map(each => each.fetches)),
    ("invalidations", counts.map(each => each.invalidations)),
    ("cost", costs),
    (
      "bytes of memory",
      divisions.map(each => plain.bytes_of_memory(declared, text, machine, each)),
    ),
  ]

  for (label, numbers) in rows {
    printed = after_label(shown, label).words().map(word => "{word}")
    expect printed == numbers.map(n => n.with_commas())
  }

  check_structs(shown, case, divisions[divisions.size - 1])
  costs
}

// The structs are what a user pastes, so they have to be the division that was counted.
fn check_structs(shown: Str, case: Case, divided: Division) {
  sections = shown.split_text("\n\n").filter(section => section.starts_with("// "))
  expect sections.size == divided.parts.size

  var bytes = 0
  for at, part in divided.parts {
    lines = sections[at].lines()
    guest_count =
      divided.parts.count(other => other.storage is :index_beside(host) and part.fields.has(host))
    members = lines[2..lines.size - 1].map(line => "{line.cut(';').0.trim()}")
    expect members[..part.fields.size]
      == part.fields.map(id => case.declared.fields[id].declaration)
    expect members[part.fields.size..].map(member => member.starts_with("uint32_t index_"))
      == List.filled(guest_count, true)
    expect lines[0].ends_with("one for each instance") == (part.storage is :direct)

    // As in `// 3 rows of 16 bytes`.
    words = lines[0].words().list()
    bytes += number_in(words[1]) * number_in(words[4])
  }

  highest = plain_trace.lines(case.declared, case.text).map(line => line.instance).max() else -1
  index_bytes = 4 * (highest + 1) * divided.parts.count(part => part.storage is :index_array)
  expect bytes + index_bytes
    == plain.bytes_of_memory(case.declared, case.text, case.machine, divided)
}

fn number_in(word: Str) -> Int {
  word.replace(",", "").to_int() else panic("{word} isn't a number")
}

fn priced_case(edit rng: random.Rng) -> Case {
  var case = random_case(edit rng, has_pieces: each(false, true))
  case.machine.fetch_price = u32(rng.below(1 << rng.below(33)))
  case.machine.invalidation_price = u32(rng.below(1 << rng.below(33)))
  case
}

test "--replay prints the plain model's table and verdict" (seed: u64) with scenarios {
  var rng = random.new(seed), case = priced_case(edit rng)
  case.declared.pins.clear()
  divided = random_division(case.declared.fields.size, edit rng)
  written = notation.format(case.declared, divided)
  shown = report_on(case, "--replay '{written}'")
  expect after_label(shown, "Division: ") == written

  costs = check_report(shown, case, [division.original(case.declared), divided])
  is_allowed = plain_trace.is_allowed(case.declared, case.text, divided)
  expect shown.contains("\nRecommended: ") == (is_allowed and costs[1] < costs[0])
  if costs[0] == costs[1] { return }
  tenths = (costs[1] - costs[0]).abs() * 1000 / costs[0]
  amount = if tenths == 0 { "under 0.1" } else { "{tenths / 10}.{tenths % 10}" }
  ending = if costs[1] > costs[0] { "more." } else if is_allowed { "less." } else { "less, but " }
  expect shown.contains("costs {amount}% {ending}")
}

test "a search prints the plain model's table for the division it names" (seed: u64)
    with scenarios {
  var rng = random.new(seed)
  case = priced_case(edit rng)
  shown = report_on(case, "")
  named = notation.parse(case.declared, after_label(shown, "Division: "))
  original = division.original(case.declared)
  if shown.contains("\nKeep the original") {
    expect named == original and not shown.contains("\nRecommended: ")
    _ = check_report(shown, case, [original])
  } else {
    costs = check_report(shown, case, [original, named])
    expect costs[1] < costs[0] and shown.contains("\nRecommended: ")
  }
}

fn run_with(header: Str, text: Str, arguments: Str) -> CommandResult {
  var ran = CommandResult {}
  scenarios.run(main, autostart: false, files: [("r.h", header), ("run.trace", text)], () => {
    ran = run_command("r.h {arguments}", input: if arguments.starts_with("-") { text } else { "" })
  })

  ran
}

const routes = """
  typedef struct \{ uint8_t ttl; double rtt; } Hop;
  struct R \{
    uint32_t key;
    uint32_t sizes[256];
    Hop hops[8];
    uint16_t grid[3][40];
    Hop *next;
  };
  """

test "a trace may name pieces of fields" with scenarios {
  text = """
    0 t r key sizes[15]
    0 t w sizes[255] sizes[0]
    1 t r key hops[2].rtt hops[3]
    1 t w grid[1][2]
    2 t r key grid[1]
    3 t r key hops

    """
  expected = """
    Record: R, with 5 fields in 1,408 bytes
    Trace:  12 accesses to 4 instances by 1 thread
    Cache:  32,768 bytes for each thread, 8-way, with 64-byte lines
    Cost:   accesses + index reads + 40 * lines fetched + 40 * invalidations

    Recommended: this division costs 34.9% less.

    // 4 rows of 4 bytes, one for each instance
    struct R_1 \{
      uint32_t key;  // 4 reads
    };

    // 4 rows of 1,024 bytes, one for each instance
    struct R_2 \{
      uint32_t sizes[256];  // 1 read, 2 writes (t)
    };

    // 4 rows of 128 bytes, one for each instance
    struct R_3 \{
      Hop hops[8];  // 3 reads
    };

    // 4 rows of 248 bytes, one for each instance
    struct R_4 \{
      uint16_t grid[3][40];  // 1 read, 1 write (t)
      Hop *next;             // never touched
    };

                     original  divided
    accesses               12       12
    index reads             0        0
    lines fetched          14        9
    invalidations           0        0
    cost                  572      372
    bytes of memory     5,632    5,616

    Division: key | sizes | hops | grid next

    """
  expect run_with(routes, text, "run.trace --replay 'key | sizes | hops | grid next'")
    == CommandResult { stdout: expected }
}

test "a subscript out of range is a mistake in the trace" with scenarios {
  text = "0 t r sizes[255] hops[7].ttl\n0 t r grid[2][39] next\n0 t r grid[0][40]\n"
  expect run_with(routes, text, "run.trace")
    == refusal(1, "run.trace:3: expected a subscript of grid[0] from 0 to 39")
}
