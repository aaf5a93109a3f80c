// The order of the fields in a part, which is searched for under a limit.
import random
import server/scenarios { CommandResult }
import ../advice { PartLimit }
import ../division { Division }
import ../helpers { Case, loop_over, random_case }
import ../main { advice_on, last_cost, report_on, run_with }
import ../notation
import ../ordering
import ../plain_trace
import ../search { Search }
import ./common { cost_of, priced_case }

// Counts in base `field_count`, and keeps the numbers whose digits all differ.
fn plain_orders(field_count: Size) -> List<Division> {
  List
    .filled_by(
      field_count.pow(field_count),
      n => List.filled_by(field_count, k => Size(n / field_count.pow(k) % field_count)),
    )
    .filter(fields => Set.of(fields).size == field_count)
    .map(fields => Division { parts: [division.Part { fields }] })
}

// Each group of fields fills one line, and most have a loop that reads them. They're declared in a
// random order, and the division that's returned has each group together in one struct.
fn grouped_case(edit rng: random.Rng) -> (Case, Division) {
  var members = List<Text>(), order = "", text = ""
  for group in 0..3 + rng.below(4) {
    (longs, ints, shorts) = (1 + rng.below(3), 1 + rng.below(5), 1 + rng.below(9))
    members.append([
      "long l{group}[{longs}];",
      "int i{group}[{ints}];",
      "short s{group}[{shorts}];",
      "char c{group}[{64 - 8 * longs - 4 * ints - 2 * shorts}];",
    ])

    names = " l{group} i{group} s{group} c{group}"
    order.add(names)
    if group < 3 or rng.below(2) == 0 { text.add(loop_over(0, 40, "t r{names}")) }
  }

  rng.shuffle(edit members)
  declared = helpers.record_of(members.join(" "), ["", "#pragma pin(l0, c1, i2)"][rng.below(2)])
  traced = helpers.trace_of(declared, text)
  (
    Case { declared, traced, text, machine: helpers.machine_of(4, 4, 64) },
    notation.parse(declared, order),
  )
}

test "a limit of one part reorders the fields" with scenarios {
  header = "struct R \{ uint8_t a; double b; uint16_t c; };"
  expected = """
    Record: R, with 3 fields in 24 bytes
    Trace:  48 accesses to 16 instances by 1 thread
    Cache:  32,768 bytes for each thread, 8-way, with 64-byte lines
    Cost:   accesses + index reads + 40 * lines fetched + 40 * invalidations

    Recommended: this division costs 27.7% less.

    // 16 rows of 16 bytes, one for each instance
    struct R \{
      double b;    // 16 reads
      uint16_t c;  // 16 reads
      uint8_t a;   // 16 reads
    };

                     original  divided
    accesses               48       48
    index reads             0        0
    lines fetched           6        4
    invalidations           0        0
    cost                  288      208
    bytes of memory       384      256

    Division: b c a

    """
  expect run_with(header, loop_over(0, 16, "t r a b c"), "r.h run.trace --max-parts 1")
    == CommandResult { stdout: expected }
}

test "a limit of one part brings together the fields that are used together" with scenarios {
  (members, text, most) = each(
    (
      "char a[32], b[32], c[32], d[32];",
      loop_over(0, 5000, "t r a c") + loop_over(0, 5000, "t r b d"),
      420_000,
    ),
    (
      "long a; long cold[15]; int b; char name[124];",
      loop_over(0, 1000, "t r a b").repeat(2),
      84_000,
    ),
  )

  expect last_cost(run_with("struct R \{ {members} };", text, "r.h run.trace --max-parts 1").stdout)
    <= most
}

test "the cheapest order may not begin with the busiest field" with scenarios {
  header = "struct R \{ char a[24]; char b[32]; char c[24]; char d[40]; };"
  text = loop_over(0, 12, "t r a c")
    + loop_over(12, 18, "t r b d")
    + loop_over(18, 25, "t r b")
    + "27 t r a\n"
  expected = """
    Record: R, with 4 fields in 120 bytes
    Trace:  44 accesses to 26 instances by 1 thread
    Cache:  32,768 bytes for each thread, 8-way, with 64-byte lines
    Cost:   accesses + index reads + 40 * lines fetched + 40 * invalidations

    Recommended: this division costs 13.0% less.

    // 28 rows of 120 bytes, one for each instance
    struct R \{
      char b[32];  // 13 reads
      char d[40];  // 6 reads
      char c[24];  // 12 reads
      char a[24];  // 13 reads
    };

                     original  divided
    accesses               44       44
    index reads             0        0
    lines fetched          45       39
    invalidations           0        0
    cost                1,844    1,604
    bytes of memory     3,360    3,360

    Division: b d c a

    """
  expect run_with(header, text, "r.h run.trace --max-parts 1") == CommandResult { stdout: expected }
}

test "under a limit, a less aligned field may come first" with scenarios {
  header = "struct R \{ long a; long cold[9]; int b; char name[116]; };"
  text = loop_over(0, 7, "t r a b") + "0 t r name\n3 t r cold\n"
  expected = """
    Record: R, with 4 fields in 200 bytes
    Trace:  16 accesses to 7 instances by 1 thread
    Cache:  32,768 bytes for each thread, 8-way, with 64-byte lines
    Cost:   accesses + index reads + 40 * lines fetched + 40 * invalidations

    Recommended: this division costs 38.9% less.

    // 7 rows of 200 bytes, one for each instance
    struct R \{
      long a;          // 7 reads
      int b;           // 7 reads
      char name[116];  // 1 read
      long cold[9];    // 1 read
    };

                     original  divided
    accesses               16       16
    index reads             0        0
    lines fetched          15        9
    invalidations           0        0
    cost                  616      376
    bytes of memory     1,400    1,400

    Division: a b name cold

    """
  expect run_with(header, text, "r.h run.trace --max-parts 1") == CommandResult { stdout: expected }
}

test "with a limit of one part, no order of up to five fields beats the answer" (seed: u64)
    with scenarios {
  var rng = random.new(seed), case = random_case(edit rng, has_pieces: true)
  while not (2 <= case.declared.fields.size <= 5) {
    case = random_case(edit rng, has_pieces: rng.below(2) == 0)
  }

  // An answer that's within the limit is kept, and rivals rule out every order.
  if advice_on(case).parts.size == 1 { return }
  if not plain_trace.is_allowed(case.declared, case.text, division.original(case.declared)) {
    return
  }

  costs = plain_orders(case.declared.fields.size).map(order => cost_of(case, order))
  expect last_cost(report_on(case, "--max-parts 1")) == costs.min()
}

// The search can miss the best order, but it does in none of these fixed cases.
test "under a limit, a larger record does as well as with each loop's fields together"
    with scenarios {
  set_time_limit(120s)
  var rng = random.new(u64(each(0..12)))
  (case, together) = grouped_case(edit rng)
  expect last_cost(report_on(case, "--max-parts {each(1, 2)}")) <= cost_of(case, together)
}

test "another order of the fields is shown only if it costs less" (seed: u64) with scenarios {
  var rng = random.new(seed)
  case = priced_case(edit rng)
  Case { declared, traced, machine, .. } = case
  part_count = advice_on(case).parts.size
  if part_count == 1 { return }

  limit: PartLimit = 1 + rng.below(part_count - 1)
  searching = Search(declared, traced, machine)
  unlimited = searching.propose()
  within = searching.propose_within(limit, unlimited)
  aligned = within + ordering.with_busy_fields_first(declared, traced, within) + unlimited
  usual = advice.choose(declared, traced, machine, aligned, limit).better?.divided
    else division.original(declared)
  named = advice_on(case, "--max-parts {limit}")
  expect named == usual or cost_of(case, named) < cost_of(case, usual)
}
