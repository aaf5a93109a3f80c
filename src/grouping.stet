// First guesses at a division, which group the fields that are used together.
import ./advice
import ./division { Division, Part }
import ./record { FieldId, Record }
import ./segment { Segment }
import ./trace { Trace }

// Fields that pins tie together, or one field that has no pin. A bundle is never split.
pub data Bundle { fields: List<FieldId>, accesses: Int }

// The last can't be reached, so it gives each bundle a part of its own.
const least_likenesses = [1.0, 0.75, 0.4, 0.1, 0.0, 2.0]

// There's a guess for each of those. None has rivals in one part, apart from pins.
pub data Grouping { bundles: List<Bundle>, guesses: List<Division> }

pub fn Grouping.new(declared: Record, traced: Trace, sampled: Segment) -> Grouping {
  all = bundles(declared, traced)
  stays = Stays(traced, all, sampled)
  guesses = least_likenesses.map(least => group(traced, all, stays, least))
  Grouping { bundles: all, guesses }
}

// Returns the bundles, busiest first.
pub fn bundles(declared: Record, traced: Trace) -> List<Bundle> {
  var by_leader = Map<FieldId, Bundle>()
  for id, leader in declared.pin_leaders() {
    edit bundle = by_leader.get_or_insert(leader, Bundle { fields: [], accesses: 0 })
    bundle.fields.push(id)
    bundle.accesses += traced.usage[id].accesses()
  }

  by_leader.values().sorted_by(bundle => -bundle.accesses)
}

// A stay is a run of one thread's visits to one instance. Stays that touch the same bundles are of
// one kind.
type Stays {
  counts: List<Int>,        // by kind
  kinds: List<List<Size>>,  // by bundle, the kinds that touch it
}

fn Stays.new(traced: Trace, all: [Bundle], sampled: Segment) -> Stays {
  var bundle_of = List.filled(traced.usage.size, Size(0))
  for at, bundle in all {
    for id in bundle.fields { bundle_of[id] = at }
  }

  var counts = Map<List<Size>, Int>()
  var open = List.filled(traced.thread_names.size, Stay { instance: 0, touched: [] })
  sampled.all_steps(step => {
    action = sampled.actions.at(step.action)
    edit stay = open[action.thread]
    if stay.instance != step.instance { stay.close(edit counts) }
    stay.instance = step.instance
    for id in action.fields { stay.touched.push(bundle_of[id]) }
  })

  for edit stay in open { stay.close(edit counts) }

  var kinds = List.filled(all.size, List<Size>())
  for kind, touched in counts.keys() {
    for bundle in touched { kinds[bundle].push(kind) }
  }

  Stays { counts: counts.values(), kinds }
}

type Stay { instance: u32, touched: List<Size> }

fn Stay.close(edit self, edit counts: Map<List<Size>, Int>) {
  @touched.sort()
  @touched.dedup()
  counts.increment(@touched)
  @touched.clear()
}

// A group is compared by its first bundle, which is its busiest, and has `stays` stays.
data Group { fields: List<FieldId>, stays: Int }

// Each bundle joins the group that it's most like, if it's alike enough, and otherwise starts one.
// Likeness is the share of the stays with either that touch both.
fn group(traced: Trace, all: [Bundle], stays: Stays, least_likeness: F64) -> Division {
  var groups = List<Group>(), untouched = List<FieldId>()
  var groups_by_kind = List.filled(stays.counts.size, List<Size>())
  for at, bundle in all {
    if bundle.accesses == 0 {
      untouched.extend(bundle.fields)
      continue
    }

    var shared = List.filled(groups.size, 0), own = 0
    for kind in stays.kinds[at] {
      own += stays.counts[kind]
      for other in groups_by_kind[kind] { shared[other] += stays.counts[kind] }
    }

    var best: Size? = none, best_likeness = -1.0
    for other, candidate in groups {
      both = shared[other]
      likeness = if both == 0 { 0.0 } else { F64(both) / F64(own + candidate.stays - both) }
      if likeness < least_likeness or likeness <= best_likeness { continue }
      if any_rivals(traced, bundle.fields, candidate.fields) { continue }
      (best, best_likeness) = (other, likeness)
    }

    if best is some(other) {
      groups[other].fields.extend(bundle.fields)
    } else {
      for kind in stays.kinds[at] { groups_by_kind[kind].push(groups.size) }
      groups.push(Group { fields: bundle.fields, stays: own })
    }
  }

  var parts = groups.map(each => Part { fields: each.fields })
  if not untouched.is_empty() { parts.push(Part { fields: untouched }) }
  Division { parts }
}

pub fn any_rivals(traced: Trace, these: [FieldId], those: [FieldId]) -> Bool {
  these.any(a => those.any(b => advice.are_rivals(traced.usage[a], traced.usage[b])))
}
