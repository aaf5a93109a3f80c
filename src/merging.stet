// Has parts share, to bring a division within a limit. These are only starts for the search.
import random
import ./advice { PartLimit }
import ./division { Division, Part }
import ./grouping { Bundle, any_rivals }
import ./record { FieldId, Record }
import ./trace { Trace }

// Separating rivals can take exponential time, so it's given up after comparing this many pairs.
const usual_comparisons = 10_000_000

// Returns divisions that are within the limit, and keep rivals apart.
pub fn within(
  traced: Trace,
  bundles: [Bundle],
  guesses: [Division],
  max_parts: PartLimit,
  effort: Int,
) -> List<Division> {
  var found = guesses.filter_map(guess => fold(traced, guess, max_parts))
  if separate_rivals(traced, bundles, max_parts, usual_comparisons * effort) is :found(divided) {
    found.push(divided)
  }

  found
}

// Returns true only if it's sure that every division within the limit has rivals in one part.
pub fn is_too_low(declared: Record, traced: Trace, max_parts: PartLimit, effort: Int) -> Bool {
  bundles = grouping.bundles(declared, traced)
  separate_rivals(traced, bundles, max_parts, usual_comparisons * effort) is :impossible
}

// Takes a division whose busiest parts are first, and keeps those. Each of the rest joins the least
// busy one that has no rival of it. Returns none if they all have one.
fn fold(traced: Trace, take divided: Division, max_parts: PartLimit) -> Division? {
  if divided.parts.size <= max_parts { return divided }

  // A part may stop being rare, so it's left to the search to put indexes back.
  var parts = take divided.parts
  for edit part in parts { part.storage = :direct }
  for extra in parts.split_off(max_parts) {
    home = try parts.find_last_where(part => not any_rivals(traced, part.fields, extra.fields))
    parts[home].fields.extend(extra.fields)
  }

  Division { parts }
}

// Puts each part in a random group that has no rival of it, or returns none if there's no such
// group. The result may have empty parts, until it's tidied.
pub fn deal(
  traced: Trace,
  divided: Division,
  max_parts: PartLimit,
  edit rng: random.Rng,
) -> Division? {
  var groups = List.filled(min(max_parts, divided.parts.size), Part { fields: [] })
  for part in divided.parts {
    rng.shuffle(edit groups)
    home = try groups.find_where(group => not any_rivals(traced, group.fields, part.fields))
    groups[home].fields.extend(part.fields)
  }

  Division { parts: groups }
}

// Bundles that have the same writers have the same rivals, so they can share a part, and one of
// them stands for all. But one that pins rivals together is a rival of any like it, so it stands
// alone.
data Kind { example: List<FieldId>, fields: List<FieldId> }

// Returns the kinds with the fewest writers first, since those tend to have the most rivals.
fn kinds_of(traced: Trace, bundles: [Bundle]) -> List<Kind> {
  var by_writers = Map<(List<List<Size>>, FieldId?), Kind>()
  for bundle in bundles {
    var writers = bundle.fields.map(id => traced.usage[id].writers.list()).sorted()
    writers.dedup()
    pins_rivals = any_rivals(traced, bundle.fields, bundle.fields)
    alone: FieldId? = if pins_rivals { bundle.fields[0] } else { none }
    edit kind =
      by_writers.get_or_insert((writers, alone), Kind { example: bundle.fields, fields: [] })
    kind.fields.extend(bundle.fields)
  }

  // A kind that has no writers goes last, so that it's never moved to make room for another.
  by_writers.values().sorted_by(kind => {
    count = kind.example.sum(id => traced.usage[id].writers.count())
    (count == 0, count)
  })
}

type Separation = found(Division) | impossible | gave_up

// Folding can leave a part with nowhere to go, although the rivals could be separated. This tries
// every way to separate them, whatever it costs to replay, until it finds one.
fn separate_rivals(
  traced: Trace,
  bundles: [Bundle],
  max_parts: PartLimit,
  budget: Int,
) -> Separation {
  kinds = kinds_of(traced, bundles)
  var homes = List<Int>(), first_to_try = 0, comparisons = 0
  while homes.size < kinds.size {
    if comparisons > budget { return :gave_up }
    comparisons += homes.size

    // Empty parts are all alike, so only one is tried.
    var is_free = List.filled(min((homes.max() else -1) + 2, max_parts), true)
    for other, home in homes {
      if any_rivals(traced, kinds[homes.size].example, kinds[other].example) {
        is_free[home] = false
      }
    }

    if is_free[first_to_try..].find(true) is some(skipped) {
      homes.push(first_to_try + skipped)
      first_to_try = 0
    } else {
      first_to_try = (homes.pop() else return :impossible) + 1
    }
  }

  var parts = List<Part>()
  for at, home in homes {
    parts.grow_to(home + 1, Part { fields: [] })
    parts[home].fields.extend(kinds[at].fields)
  }

  :found(Division { parts })
}
