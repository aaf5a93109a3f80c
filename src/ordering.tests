import ./grouping { Grouping }
import ./helpers { loop_over, machine_of, record_of, trace_of }
import ./notation

// Returns the best order that's found for one part, which a loop reads these fields of.
fn best_order(members: Str, names: Str, budget: Int) -> Text? {
  declared = record_of(members)
  traced = trace_of(declared, loop_over(0, 64, "t r {names}"))
  judging = Judge(declared, traced, traced.segments[0], machine_of(4, 4, 64), false, max_parts: 1)
  guesses = Grouping(declared, traced, judging.sampled).guesses
  improve(judging, [division.original(declared)], guesses, budget)
    .min_by(each => each.score)
    .map(best => notation.format(declared, best.divided))
}

test "fields are brought together with no budget, and with no more padding" {
  members = "long a, cold[15]; int b, spare; short tag; char name[118];"
  expect best_order(members, "a b", budget: 0) == "a b name tag spare cold"
}

test "every order of five fields is tried with no budget" {
  members = "char a[32], b[32], c[32], d[32], e[128];"
  expect best_order(members, "a e[127]", budget: 0) == "b c d e a"
}

test "a climb finds an order that no start has" {
  members = "char a[32], b[32], c[32], d[16], f[16], e[128];"
  expect best_order(members, "a e[127]", budget: 0)?.contains("e a") == false
  expect best_order(members, "a e[127]", budget: 1000)?.contains("e a") == true
}
