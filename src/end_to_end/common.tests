// Inputs and checks that the tests of several subjects share.
import random
import ../division { Division }
import ../helpers { Case, loop_over, random_case }
import ../main { after_label, number_in }
import ../plain
import ../plain_trace
import ../replay

pub const ship = "struct Ship \{ float x; char name[120]; float y; };\n#pragma pin(x, y)\n"

pub fn ship_trace() -> Text { loop_over(0, 64, "main r x y") }

pub const keyed = "struct R \{ uint64_t key; char name[120]; };"

pub fn priced_case(edit rng: random.Rng) -> Case {
  var case = random_case(edit rng, has_pieces: each(false, true))
  case.machine.fetch_price = u32(rng.below(1 << rng.below(33)))
  case.machine.invalidation_price = u32(rng.below(1 << rng.below(33)))
  case
}

pub fn cost_of(case: Case, divided: Division) -> Int {
  Int(case.machine.cost(replay.replay(case.declared, case.traced, case.machine, divided)))
}

// Compares the report's table and its structs with the plain model's, and returns the costs.
pub fn check_report(shown: Str, case: Case, divisions: [Division]) -> List<Int> {
  Case { declared, text, machine, .. } = case
  counts = divisions.map(divided => plain.replay(declared, text, machine, divided))
  costs = counts.map(each => {
    each.accesses
      + each.index_reads
      + each.fetches * machine.fetch_price
      + each.invalidations * machine.invalidation_price
  })

  rows: List<(Text, List<Int>)> = [
    ("accesses", counts.map(each => each.accesses)),
    ("index reads", counts.map(each => each.index_reads)),
    ("lines fetched", counts.map(each => each.fetches)),
    ("invalidations", counts.map(each => each.invalidations)),
    ("cost", costs),
    (
      "bytes of memory",
      divisions.map(each => plain.bytes_of_memory(declared, text, machine, each)),
    ),
  ]

  for (label, numbers) in rows {
    printed = after_label(shown, label).words().map(word => "{word}")
    expect printed == numbers.map(n => n.with_commas())
  }

  check_structs(shown, case, divisions[divisions.size - 1])
  costs
}

// The structs are what a user pastes, so they have to be the division that was counted.
fn check_structs(shown: Str, case: Case, divided: Division) {
  sections = shown.split_text("\n\n").filter(section => section.starts_with("// "))
  expect sections.size == divided.parts.size

  var bytes = 0
  for at, part in divided.parts {
    lines = sections[at].lines()
    guest_count =
      divided.parts.count(other => other.storage is :index_beside(host) and part.fields.has(host))
    members = lines[2..lines.size - 1].map(line => "{line.cut(';').0.trim()}")
    expect members[..part.fields.size]
      == part.fields.map(id => case.declared.fields[id].declaration)
    expect members[part.fields.size..].map(member => member.starts_with("uint32_t index_"))
      == List.filled(guest_count, true)
    expect lines[0].ends_with("one for each instance") == (part.storage is :direct)

    // As in `// 3 rows of 16 bytes`.
    words = lines[0].words().list()
    bytes += number_in(words[1]) * number_in(words[4])
  }

  highest = plain_trace.lines(case.declared, case.text).map(line => line.instance).max() else -1
  index_bytes = 4 * (highest + 1) * divided.parts.count(part => part.storage is :index_array)
  expect bytes + index_bytes
    == plain.bytes_of_memory(case.declared, case.text, case.machine, divided)
}
