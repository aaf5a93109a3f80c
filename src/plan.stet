// The stages of the search, in the order that they run.
//
// 1. Search with no limit on the number of parts, and keep that advice if it's within the user's.
//    A limit would send the search another way, so it's only used once the advice has broken it.
// 2. Otherwise, search within the limit.
// 3. Then look for better orders of the fields in what that found.
//
// The stages run for the user's cache, and also for a smaller stand-in if that cache is large.
// Either way, `advice` replays the proposals with the user's cache, and takes the first of any that
// cost the same. So their order here decides ties: the user's own cache wins over the stand-in,
// and for each cache, the usual order of fields wins over another, which may add padding.
import ./advice { PartLimit, none_is_cheaper }
import ./cache { Geometry, default_cache_bytes, default_ways }
import ./division { Division }
import ./merging
import ./ordering
import ./record { Record }
import ./replay { Counts, Machine }
import ./search { Effort, Search }
import ./trace { Trace }
import ./verdict { Finding }

// Returns the original's counts, and what was found. Neither depends on the number of cores.
pub fn advise(
  declared: Record,
  traced: Trace,
  machine: Machine,
  max_parts: PartLimit,
  effort: Effort,
  core_count: Int,
) -> (Counts, Finding) {
  require traced.usage.size == declared.fields.size
  claim Search.propose called
  claim {
    (original, finding) = result
    counts = finding.outcome()?.counts else original
    no_proposal_is_cheaper(declared, traced, machine, max_parts, counts)
  }

  searches =
    machines_to_search(machine).map(each => Search(declared, traced, each, effort, core_count))
  unlimited = propose_unlimited(searches)
  first = advice.choose(declared, traced, machine, unlimited.flat_map(each => each))
  best = first.better else return (first.original, :nothing_cheaper)
  if best.divided.parts.size <= max_parts { return (first.original, :division(best)) }

  var proposals = List<Division>()
  for at, searching in searches {
    invariant every k in 0..at { are_among(unlimited[k], proposals) }
    invariant has_limited_proposals(proposals)

    proposals.append(propose_limited(searching, max_parts, unlimited[at]))
  }

  prove every Search.propose returned found { are_among(found, proposals) }
  second = advice.choose(declared, traced, machine, proposals, max_parts)
  finding: Finding = match second.better {
    some(outcome) => :division(outcome)
    none if merging.is_too_low(declared, traced, max_parts, effort) => :limit_too_low
    none => :nothing_cheaper
  }

  (second.original, finding)
}

// Runs stage 1, and returns each search's proposals.
fn propose_unlimited(searches: [Search]) -> List<List<Division>> {
  claim result.size == searches.size and (searches.is_empty() or Search.propose called)
  claim every Search.propose returned found { result.has(found) }

  var unlimited = List<List<Division>>()
  for searching in searches { unlimited.push(searching.propose()) }

  unlimited
}

// Runs stages 2 and 3 of one search, given its proposals from stage 1. It keeps those too, since
// some of them may be within the limit.
fn propose_limited(
  searching: Search,
  max_parts: PartLimit,
  unlimited: [Division],
) -> List<Division> {
  claim are_among(unlimited, result) and has_limited_proposals(result)

  within = searching.propose_within(max_parts, unlimited)
  busy_first = ordering.with_busy_fields_first(searching.declared, searching.traced, within)
  reordered = searching.reorder(max_parts, within + busy_first)
  within + busy_first + unlimited + reordered
}

// A large cache needs a long sample, so its budget buys few trials, and its search stops early.
// What suits a small cache usually suits it too, so one of the default size stands in for it.
fn machines_to_search(machine: Machine) -> List<Machine> {
  line_bytes = machine.geometry.line_bytes
  if machine.geometry.lines() * line_bytes <= default_cache_bytes { return [machine] }
  stand_in = Geometry.of(default_cache_bytes, default_ways, line_bytes) else return [machine]
  [machine, Machine { ..machine, geometry: stand_in }]
}

// Nothing that any stage has proposed, and that keeps the rules, costs less than these counts.
pub spec fn no_proposal_is_cheaper(
  declared: Record,
  traced: Trace,
  machine: Machine,
  max_parts: Int,
  counts: Counts,
) -> Bool {
  (every Search.propose returned found {
    none_is_cheaper(declared, traced, machine, found, max_parts, counts)
  })
    and (every Search.propose_within returned found {
      none_is_cheaper(declared, traced, machine, found, max_parts, counts)
    })
    and (every ordering.with_busy_fields_first returned found {
      none_is_cheaper(declared, traced, machine, found, max_parts, counts)
    })
    and (every Search.reorder returned found {
      none_is_cheaper(declared, traced, machine, found, max_parts, counts)
    })
}

// The list has all that stages 2 and 3 have proposed.
spec fn has_limited_proposals(proposals: [Division]) -> Bool {
  (every Search.propose_within returned found { are_among(found, proposals) })
    and (every ordering.with_busy_fields_first returned found { are_among(found, proposals) })
    and (every Search.reorder returned found { are_among(found, proposals) })
}

spec fn are_among(found: [Division], proposals: [Division]) -> Bool {
  every divided in found { proposals.has(divided) }
}
