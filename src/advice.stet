// Decides what to recommend. The search only proposes divisions, so it can guess and sample as it
// likes. Each proposal is checked here, and replayed afresh on the whole trace.
import parallel
import ./division { Division, Part, is_sound }
import ./layout { Rows }
import ./record { FieldId, Record, are_leaders, are_tied }
import ./replay { Counts, Machine, Outcome, replay }
import ./segment { Segment }
import ./trace { Trace }
import ./usage { Usage, is_writer }

// A part is rare if no more than one in this many of the trace's instances touch it.
const rare_one_in = 4

// The most parts that may be recommended. An index's own array isn't a part.
pub type PartLimit = Int where it >= 1

pub const no_limit: PartLimit = Int.max_value()

pub data Advice { original: Counts, better: Outcome? }

// Of proposals that cost the same, the first is chosen.
pub fn choose(
  declared: Record,
  traced: Trace,
  machine: Machine,
  proposals: [Division],
  max_parts: PartLimit = no_limit,
) -> Advice {
  require traced.usage.size == declared.fields.size

  claim result.original == replay(declared, traced, machine, division.original(declared))
  claim if result.better is some(chosen) {
    proposals.has(chosen.divided)
      and may_be_recommended(declared, traced, chosen.divided, max_parts)
      and chosen.counts == replay(declared, traced, machine, chosen.divided)
      and full_cost(machine, chosen.counts) < full_cost(machine, result.original)
  }

  claim none_is_cheaper(
    declared,
    traced,
    machine,
    proposals,
    max_parts,
    result.better?.counts else result.original,
  )

  // Whoever adopts the advice loses no field.
  claim if result.better is some(chosen) {
    every id in 0..declared.fields.size {
      any part in chosen.divided.parts { part.fields.has(id) }
    }
  }

  leaders = declared.pin_leaders()
  var candidates: List<Division> = [division.original(declared)]
  candidates.append(
    proposals.filter(proposal => is_allowed(declared, traced, leaders, proposal, max_parts))
  )
  counts = parallel.map(candidates, candidate => replay(declared, traced, machine, candidate))
  best = cheapest(machine, counts)
  if best == 0 { return Advice { original: counts[0], better: none } }

  proof division.each_field_has_one_place(candidates[best].parts, declared.fields.size)
  Advice {
    original: counts[0],
    better: Outcome { divided: candidates[best], counts: counts[best] },
  }
}

fn cheapest(machine: Machine, counts: [Counts]) -> Size {
  require counts.size > 0
  claim result < counts.size
  claim every other in counts {
    full_cost(machine, counts[result]) <= full_cost(machine, other)
  }

  claim result == 0 or full_cost(machine, counts[result]) < full_cost(machine, counts[0])

  var best: Size = 0
  for at in 1..counts.size {
    if machine.cost(counts[at]) < machine.cost(counts[best]) { best = at }
  }

  best
}

// The cost as README.md gives it. It's kept apart from Machine.cost, which it checks.
pub spec fn full_cost(machine: Machine, counts: Counts) -> Int {
  counts.accesses
    + counts.index_reads
    + counts.fetches * machine.fetch_price
    + counts.invalidations * machine.invalidation_price
}

// No proposal that keeps the rules costs less than these counts.
pub spec fn none_is_cheaper(
  declared: Record,
  traced: Trace,
  machine: Machine,
  proposals: [Division],
  max_parts: Int,
  counts: Counts,
) -> Bool {
  every proposal in proposals {
    if may_be_recommended(declared, traced, proposal, max_parts) {
      full_cost(machine, counts) <= full_cost(machine, replay(declared, traced, machine, proposal))
    }
  }
}

pub spec fn may_be_recommended(
  declared: Record,
  traced: Trace,
  divided: Division,
  max_parts: Int,
) -> Bool {
  is_sound(divided, declared)
    and separates_rivals(divided.parts, traced.segments, declared.pins)
    and indexes_only_rare_parts(divided.parts, traced)
    and divided.parts.size <= max_parts
}

// Returns whether a division may be recommended, whatever it costs.
pub fn is_allowed(
  declared: Record,
  traced: Trace,
  pin_leaders: [FieldId],
  divided: Division,
  max_parts: PartLimit = no_limit,
) -> Bool {
  require traced.usage.size == declared.fields.size, pin_leaders.size == declared.fields.size
  claim if are_leaders(pin_leaders, declared) {
    result == may_be_recommended(declared, traced, divided, max_parts)
  }

  divided.flaw(declared) is none
    and objection(declared, traced, pin_leaders, divided, max_parts) is none
}

// Why a sound division can't be recommended, however cheap it is.
pub type Objection =
  | rivals(FieldId, FieldId)
  | not_rare(Part)
  | too_many_parts(count: Size, limit: PartLimit)

pub fn objection(
  declared: Record,
  traced: Trace,
  pin_leaders: [FieldId],
  divided: Division,
  max_parts: PartLimit = no_limit,
) -> Objection? {
  require traced.usage.size == declared.fields.size, pin_leaders.size == declared.fields.size
  claim if are_leaders(pin_leaders, declared) and is_sound(divided, declared) {
    (result is none) == may_be_recommended(declared, traced, divided, max_parts)
  }

  // The limit is only the reason for a division that keeps every other rule.
  claim if are_leaders(pin_leaders, declared) and is_sound(divided, declared) {
    if result is some(:too_many_parts(count, limit)) {
      count == divided.parts.size
        and limit == max_parts
        and may_be_recommended(declared, traced, divided, no_limit)
    }
  }

  for part in divided.parts {
    if find_rivals(declared, traced, pin_leaders, part.fields) is some((a, b)) {
      return :rivals(a, b)
    }

    if part.storage is not :direct and not is_rare(traced, part.fields) { return :not_rare(part) }
  }

  if divided.parts.size > max_parts { return :too_many_parts(divided.parts.size, max_parts) }
  none
}

// A part that's never touched has nothing to gain from an index.
pub fn is_rare(traced: Trace, fields: [FieldId]) -> Bool {
  0 < Rows(traced, fields).count * rare_one_in <= traced.touched_count
}

// The rule as NOTES.md gives it. A part has a row for each instance that touches it.
spec fn indexes_only_rare_parts(parts: [Part], traced: Trace) -> Bool {
  every part in parts {
    part.storage is :direct or 1 <= Rows(traced, part.fields).count <= traced.touched_count / 4
  }
}

fn find_rivals(
  declared: Record,
  traced: Trace,
  pin_leaders: [FieldId],
  fields: [FieldId],
) -> (FieldId, FieldId)? {
  require traced.usage.size == declared.fields.size
  claim if are_leaders(pin_leaders, declared) and every id in fields { id < declared.fields.size } {
    (result is none) == has_no_rivals(fields, traced.segments, declared.pins)
  }

  usage = traced.usage
  for a in fields {
    if usage[a].writers.is_empty() { continue }
    for b in fields {
      if pin_leaders[a] != pin_leaders[b] and are_rivals(usage[a], usage[b]) { return (a, b) }
    }
  }

  none
}

// Two fields are rivals if each is written by a thread that never writes the other.
pub fn are_rivals(a: Usage, b: Usage) -> Bool {
  not a.writers.has_all(b.writers) and not b.writers.has_all(a.writers)
}

spec fn separates_rivals(parts: [Part], segments: [Segment], pins: [List<FieldId>]) -> Bool {
  every part in parts { has_no_rivals(part.fields, segments, pins) }
}

spec fn has_no_rivals(fields: [FieldId], segments: [Segment], pins: [List<FieldId>]) -> Bool {
  every a in fields {
    every b in fields {
      are_tied(pins, a, b) or writes_all_of(segments, a, b) or writes_all_of(segments, b, a)
    }
  }
}

// Every thread that writes b also writes a.
spec fn writes_all_of(segments: [Segment], a: FieldId, b: FieldId) -> Bool {
  every thread: Int {
    if is_writer(segments, thread, b) { is_writer(segments, thread, a) }
  }
}
