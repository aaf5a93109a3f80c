// The printed counts, against a second run and the plain model.
import random
import server/scenarios
import ../cache { Geometry }
import ../division
import ../helpers { random_division }
import ../main { advice_on, division_in, division_text, last_cost, report_on, run_with }
import ../notation
import ../plain_trace
import ./common { check_report, cost_of, priced_case, ship, ship_trace }

test "a fresh replay of the recommended division prints the same report" with scenarios {
  shown = run_with(ship, ship_trace(), "r.h run.trace")
  expect division_text(shown.stdout) == "x y | name"
  expect run_with(ship, ship_trace(), "r.h run.trace --replay 'x y | name'") == shown
}

test "--replay prints the plain model's table and verdict" (seed: u64) with scenarios {
  var rng = random.new(seed), case = priced_case(edit rng)
  case.declared.pins.clear()
  divided = random_division(case.declared.fields.size, edit rng)
  written = notation.format(case.declared, divided)
  max_parts = 1 + rng.below(4)
  limit = each("", "--max-parts {max_parts}")
  shown = report_on(case, "--replay '{written}' {limit}")
  expect division_text(shown) == written

  costs = check_report(shown, case, [division.original(case.declared), divided])
  is_allowed = plain_trace.is_allowed(case.declared, case.text, divided)
    and (limit.is_empty() or divided.parts.size <= max_parts)
  expect shown.contains("\nRecommended: ") == (is_allowed and costs[1] < costs[0])
  if costs[0] == costs[1] { return }
  tenths = (costs[1] - costs[0]).abs() * 1000 / costs[0]
  amount = if tenths == 0 { "under 0.1" } else { "{tenths / 10}.{tenths % 10}" }
  ending = if costs[1] > costs[0] { "more." } else if is_allowed { "less." } else { "less, but " }
  expect shown.contains("costs {amount}% {ending}")
}

test "a search prints the plain model's table for the division it names" (seed: u64)
    with scenarios {
  var rng = random.new(seed)
  case = priced_case(edit rng)
  shown = report_on(case)
  named = division_in(shown, case.declared)
  original = division.original(case.declared)
  if shown.contains("\nKeep the original") {
    expect named == original and not shown.contains("\nRecommended: ")
    _ = check_report(shown, case, [original])
  } else {
    costs = check_report(shown, case, [original, named])
    expect costs[1] < costs[0] and shown.contains("\nRecommended: ")
  }
}

test "a larger cache gets its own counts, and advice as cheap as the default cache's" (seed: u64)
    with scenarios {
  var rng = random.new(seed), case = priced_case(edit rng)
  case.machine.geometry = Geometry { sets: 64, ways: 8, line_bytes: 64 }
  usual = advice_on(case)

  case.machine.geometry = Geometry { sets: 1024, ways: 1, line_bytes: 64 }
  shown = report_on(case)
  named = division_in(shown, case.declared)
  expect last_cost(shown) == cost_of(case, named)
  expect last_cost(shown) <= cost_of(case, usual)
}
