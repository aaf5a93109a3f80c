// Decides which verdict a report gives. `report` puts it in words.
import ./advice { Objection, PartLimit }
import ./record { Record }
import ./replay { Counts, Machine, Outcome }
import ./trace { Trace }

// What a run has to show beside the original.
pub type Finding =
  | division(Outcome)  // the search's advice, or the one that --replay gave
  | nothing_cheaper
  | limit_too_low  // to separate rivals

pub fn Finding.outcome(self) -> Outcome? {
  if self is :division(outcome) { outcome } else { none }
}

pub data Costs { original: i128, divided: i128 }

pub type Verdict =
  | recommended(Costs)
  | cheaper_but(Costs, Objection)
  | same_cost
  | dearer(Costs)
  | nothing_cheaper
  | limit_too_low(PartLimit)

pub fn decide(
  declared: Record,
  traced: Trace,
  machine: Machine,
  original: Counts,
  finding: Finding,
  max_parts: PartLimit,
) -> Verdict {
  require traced.usage.size == declared.fields.size

  outcome = match finding {
    :division(found) => found
    :nothing_cheaper => return :nothing_cheaper
    :limit_too_low => return :limit_too_low(max_parts)
  }

  costs = Costs { original: machine.cost(original), divided: machine.cost(outcome.counts) }
  if costs.divided == costs.original { return :same_cost }
  if costs.divided > costs.original { return :dearer(costs) }
  match advice.objection(declared, traced, declared.pin_leaders(), outcome.divided, max_parts) {
    some(objection) => :cheaper_but(costs, objection)
    none => :recommended(costs)
  }
}
