import random
import ./advice { no_limit }
import ./helpers { loop_over, machine_of, partitions, random_case, record_of, trace_of }
import ./moves
import ./notation
import ./plain
import ./plain_trace

// Under a limit, this leaves out the search for other orders, which could hide a poor division.
fn proposed(
  declared: Record,
  traced: Trace,
  machine: Machine,
  max_parts: PartLimit = no_limit,
) -> List<Division> {
  searching = Search(declared, traced, machine)
  unlimited = searching.propose()
  if max_parts == no_limit { return unlimited }
  within = searching.propose_within(max_parts, unlimited)
  within + ordering.with_busy_fields_first(declared, traced, within)
}

fn recommended(members: Str, text: Str, pins: Str = "", max_parts: PartLimit = no_limit) -> Text? {
  declared = record_of(members, pins)
  traced = trace_of(declared, text)
  machine = machine_of(4, 4, 64)
  proposals = proposed(declared, traced, machine, max_parts)
  expect proposals.all(proposal => proposal.parts.size <= max_parts)
  advice.choose(declared, traced, machine, proposals).better
    .map(outcome => notation.format(declared, outcome.divided))
}

fn scattered(action: Str) -> Text {
  List.filled_by(256, n => "{n * 101 % 256} {action}\n").join("")
}

test "fields that are used together get a part of their own" {
  members = "float x; char name[20]; float y; double mass; char notes[100];"
  text = scattered("t r x y") + loop_over(0, 256, "t r mass")
  expect recommended(members, text) == "x y | mass | name notes"
  expect recommended(members, text, "#pragma pin(mass, name)") == "x y | mass name | notes"
}

test "a rare field goes behind an index, which fits in the padding of a busy part" {
  lines = List.filled_by(256, n => "{n} t r key flags{if n % 16 == 0 { " error" } else { "" }}\n")
  text = scattered("t r key flags") + lines.join("")
  expect recommended(
    "long key; long error; int flags; char name[48];",
    text,
    "#pragma pin(key, flags)",
  ) == "key flags | error @key | name"
}

test "a field gives up its place in the padding, if an index makes better use of it" {
  lines =
    List.filled_by(256, n => "{n} t r key flags alive{if n % 8 == 0 { " error" } else { "" }}\n")
  members = "long key; long error; int flags; char alive; char name[48];"
  expect recommended(members, lines.join(""), "#pragma pin(key, flags)")
    == "key flags | alive | error @key | name"
}

test "a field that most instances touch isn't put behind an index" {
  text = List.filled_by(200, n => "{n * 16} t r a\n").join("")
  expect recommended("int a; char b[60];", text) is none
}

test "counters that different threads write are separated" {
  text = List.filled_by(200, n => "{n % 4} one w sent\n{n % 4} two w received\n").join("")
  expect recommended("long sent, received;", text) == "sent | received"
}

test "an array is weighed by the items that are touched" {
  members = "long key; char spare[56]; int sizes[254];"
  expect recommended(members, scattered("t r key sizes[0]")) == "key sizes | spare"
  expect recommended(members, scattered("t r key sizes[200]")) == "key | sizes | spare"
}

test "a piece of a large field doesn't use up the budget as the whole field would" {
  declared = record_of("char big[1000000];")
  work = ["big[7]", "big"].map(name => {
    traced = trace_of(declared, loop_over(0, 256, "t r {name}"))
    Search(declared, traced, machine_of(4, 4, 64)).work_per_trial()
  })

  expect work[1] - work[0] == 256 * 1_000_000 / 64
}

test "a record that's always used whole is kept" {
  expect recommended("long a, b, c, d;", scattered("t r a b c d")) is none
  expect recommended("long a;", loop_over(0, 256, "t r a")) is none
  expect recommended("long a, b;", "") is none
}

test "whatever is recommended keeps the rules, by the plain replay" (seed: u64) {
  var rng = random.new(seed)
  helpers.Case { declared, text, traced, machine } =
    random_case(edit rng, has_pieces: each(false, true))
  chosen = advice.choose(declared, traced, machine, proposed(declared, traced, machine))
  before = chosen.original
  expect before == plain.replay(declared, text, machine, division.original(declared))
  outcome = chosen.better else return
  after = outcome.counts
  expect after == plain.replay(declared, text, machine, outcome.divided)
  expect after.index_reads + 40 * (after.fetches + after.invalidations)
    < 40 * (before.fetches + before.invalidations)

  parts = outcome.divided.parts
  expect parts.flat_map(part => part.fields).sorted()
    == List.filled_by(declared.fields.size, id => Size(id))
  for pin in declared.pins { expect parts.any(part => pin.all(id => part.fields.has(id))) }
  expect plain_trace.is_allowed(declared, text, outcome.divided)
}

fn best_cost(case: helpers.Case, proposals: [Division], max_parts: PartLimit = no_limit) -> i128 {
  chosen = advice.choose(case.declared, case.traced, case.machine, proposals, max_parts)
  case.machine.cost(chosen.better?.counts else chosen.original)
}

// The search can miss the best division, so this uses fixed cases, and judges it on their total.
test "on small records, the search does about as well as trying every partition" {
  var rng = random.new(1), searched: i128 = 0, exhaustive: i128 = 0
  has_pieces = each(false, true)
  for _ in 0..100 {
    case = random_case(edit rng, has_pieces)
    all = partitions(case.declared.fields.size)
    least = best_cost(case, all.map(each => moves.tidy(case.declared, case.traced, each)))
    exhaustive += least

    // A gain from an index in one case mustn't hide a miss in another.
    searched += max(least, best_cost(case, proposed(case.declared, case.traced, case.machine)))
  }

  expect searched * 100 <= exhaustive * 101
}

test "under a limit, untouched fields can share a rare part's place behind an index" {
  lines = List.filled_by(256, n => "{n} t r key flags{if n % 16 == 0 { " error" } else { "" }}\n")
  members = "long key; long error; int flags; char name[16];"
  text = lines.join("") + scattered("t r key flags")
  expect recommended(members, text, "#pragma pin(key, flags)", max_parts: 2)
    == "key flags | error name @key"
}

test "under a limit, busy fields are brought together, but only if that costs less" {
  members = "char tag; long a; long idle[13]; long b;"
  expect recommended(members, scattered("t r a b"), max_parts: 1) == "a b idle tag"
  text = loop_over(0, 256, "t r a b b tag end")
  expect recommended("char tag; long a, b; char end;", text, max_parts: 1) == "a b tag end"
}

// The search can miss the best division, but it does in none of these fixed cases.
test "under a limit, it does as well as trying every partition that's within it" {
  set_time_limit(120s)
  var rng = random.new(1)
  max_parts: PartLimit = each(1, 2, 3)
  for at in 0..300 {
    case = random_case(edit rng, has_pieces: at % 2 == 0)
    all = partitions(case.declared.fields.size).filter(each => each.parts.size <= max_parts)
    least = best_cost(case, all.map(each => moves.tidy(case.declared, case.traced, each)))
    proposals = proposed(case.declared, case.traced, case.machine, max_parts)
    expect best_cost(case, proposals, max_parts) <= least
  }
}

test "something is proposed exactly when the limit lets rivals be apart" (seed: u64) {
  var rng = random.new(seed)
  pins = ["", "#pragma pin(f0, f1)", "#pragma pin(f0, f1)\n#pragma pin(f2, f3)"][rng.below(3)]
  declared = record_of("int f0, f1, f2, f3, f4, f5;", pins)
  text = List.filled_by(rng.below(30), _ => "0 t{rng.below(3)} w f{rng.below(6)}\n").join("")
  traced = trace_of(declared, text)
  fewest = partitions(6)
      .filter(each => advice.is_allowed(declared, traced, declared.pin_leaders(), each))
      .map(each => each.parts.size)
      .min()
    else panic("bundles may always be apart")

  machine = machine_of(4, 4, 64)
  proposals = proposed(declared, traced, machine, fewest)
  expect not proposals.is_empty()
  expect proposals.all(
    each => each.parts.size == fewest and plain_trace.is_allowed(declared, text, each)
  )
  if fewest > 1 {
    expect proposed(declared, traced, machine, fewest - 1).is_empty()
  }
}

// A field has a few threads as its writers, from the start of one of four lists. So four parts
// are enough, but in some of these cases no guess can be folded into four.
test "rivals are separated when only a few ways of doing so keep to the limit" {
  var rng = random.new(1)
  declared = helpers.numbered_record(24)
  for _ in 0..20 {
    var lists = List.filled(4, [0, 1, 2, 3, 4]), text = ""
    for edit threads in lists { rng.shuffle(edit threads) }
    for id in 0..24 {
      for thread in lists[id % 4][..1 + rng.below(4)] { text.add("{id} t{thread} w f{id}\n") }
      text.add("{id} t0 r f{id}\n".repeat(rng.below(9)))
    }

    proposals = proposed(declared, trace_of(declared, text), machine_of(4, 4, 64), 4)
    expect not proposals.is_empty() and proposals[0].parts.size <= 4
    expect plain_trace.is_allowed(declared, text, proposals[0])
  }
}
