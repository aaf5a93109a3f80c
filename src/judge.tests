import random
import ./floors { Key }
import ./helpers { Case, machine_of, random_case, random_division, record_of, trace_of }
import ./notation
import ./sample

test "a part's floor counts the fetches that it would have alone" {
  declared = record_of("char a[64], b[64];")
  traced = trace_of(declared, "0 t r a b\n1 t r a b\n".repeat(16))
  judging = Judge(declared, traced, traced.segments[0], machine_of(1, 2, 64))
  divided = notation.parse(declared, "a | b")
  expect judging.floor_of(divided, 1)[..3] == [2, 1, 0]
  expect judging.score(divided)?.score == (64 + 40 * 64, 2)
  expect judging.score(divided, limit: 40 * 32) is none
}

test "no stretch has fewer fetches than its floors, whichever division they came from" (seed: u64) {
  var rng = random.new(seed), known = Map<Key, Floor>()
  Case { declared, traced, machine, .. } = random_case(edit rng)
  sampled = sample.sample(traced, 1, 1000)
  judging = Judge(declared, traced, sampled, machine)
  for _ in 0..8 {
    divided = random_division(declared.fields.size, edit rng)
    var total = [0; stretch_count]
    for part, key in floors.keys_of(divided, declared.fields.size) {
      floor = judging.floor_of(divided, part)
      expect known.get_or_insert(key, floor) == floor
      for stretch in 0..stretch_count { total[stretch] += floor[stretch] }
    }

    placed = Layout(declared, traced, divided, machine.geometry.line_bytes)
    var replayed = Replay(placed, machine.geometry, traced)
    replayed.begin(sampled)
    for stretch in 0..stretch_count {
      before = replayed.counts().fetches
      replayed.run(sampled, judging.start_of(stretch), judging.start_of(stretch + 1))
      expect replayed.counts().fetches - before >= total[stretch] - (total.get(stretch + 1) else 0)
    }

    // So a trial that only ties with the limit is never given up.
    cost = machine.cost(replayed.counts())
    expect judging.least_cost(total) <= cost
    expect judging.score(divided, cost, total)?.score.0 == cost
  }
}
