import random
import ./footprint { Footprint, FirstSets }
import ./helpers { Case, machine_of, random_case, random_division, record_of, trace_of }
import ./notation
import ./sample

test "a part's floor counts the fetches that it would have alone" {
  declared = record_of("char a[64], b[64];")
  traced = trace_of(declared, "0 t r a b\n1 t r a b\n".repeat(16))
  judging = Judge(declared, traced, traced.segments[0], machine_of(1, 2, 64), has_floors: true)
  divided = notation.parse(declared, "a | b")
  expect judging.floor_of(divided, 1)[..3] == [2, 1, 0]
  expect judging.score(divided)?.score == Score { cost: 64 + 40 * 64, parts_and_indexes: 2 }
  expect judging.score(divided, limit: 40 * 32) is none
}

test "no stretch has fewer fetches than its floors, whichever division they came from" (seed: u64) {
  var rng = random.new(seed), known = Map<Footprint, Floor>()
  Case { declared, traced, machine, .. } = random_case(edit rng, has_pieces: each(false, true))
  sampled = sample.sample(traced, 1, 1000)
  judging = Judge(declared, traced, sampled, machine, has_floors: true)
  for _ in 0..8 {
    divided = random_division(declared.fields.size, edit rng)
    var total = [0; stretch_count]
    for touched in judging.touched_parts(divided) {
      floor = judging.floor_of(divided, touched.part)
      expect known.get_or_insert(touched.footprint, floor) == floor
      for stretch in 0..stretch_count { total[stretch] += floor[stretch] }
    }

    placed = Layout(declared, traced, divided, machine.geometry.line_bytes)
    var replayed = Replay(placed, machine.geometry, traced)
    replayed.begin(sampled)
    for stretch in 0..stretch_count {
      before = replayed.counts().fetches
      replayed.run(sampled, start_of(sampled, stretch), start_of(sampled, stretch + 1))
      expect replayed.counts().fetches - before >= total[stretch] - (total.get(stretch + 1) else 0)
    }

    // So a trial that only ties with the limit is never given up.
    cost = machine.cost(replayed.counts())
    expect judging.least_cost(total) <= cost
    expect judging.score(divided, cost, total)?.score.cost == cost
  }
}

fn placement(judging: Judge, divided: Division) -> List<(Footprint, FirstSets)> {
  judging.touched_parts(divided).map(each => (each.footprint, each.start))
}

test "moving padding or an untouched field can leave the footprints as they were" {
  declared = record_of("long a, b, spare, unused; int c; char d;")
  traced = trace_of(declared, "0 t r a c\n9 t w b")
  judging = Judge(declared, traced, traced.segments[0], machine_of(4, 2, 64), has_floors: true)
  before = placement(judging, notation.parse(declared, "a b spare c | unused d"))
  expect placement(judging, notation.parse(declared, "unused b a c d | spare")) == before
  expect placement(judging, notation.parse(declared, "a b c | spare unused d")) != before
}

test "divisions with the same footprints and starts cost the same" (seed: u64) {
  var rng = random.new(seed), costs = Map<List<(Footprint, FirstSets)>, i128>()
  Case { declared, traced, machine, .. } = random_case(edit rng, has_pieces: each(false, true))
  sampled = sample.sample(traced, 1, 1000)
  judging = Judge(declared, traced, sampled, machine, has_floors: true)
  for _ in 0..40 {
    divided = random_division(declared.fields.size, edit rng)
    cost = machine.cost(replay.replay(declared, traced, machine, divided))
    expect costs.get_or_insert(placement(judging, divided), cost) == cost
  }
}

test "a footprint tells where a field ends, as well as where it starts" {
  declared = record_of("char a[40], short_pad[8], long_pad[32], rest[48];")
  traced = trace_of(declared, "0 t r a")
  judging = Judge(declared, traced, traced.segments[0], machine_of(1, 2, 64), has_floors: true)
  expect placement(judging, notation.parse(declared, "short_pad a long_pad rest"))
    != placement(judging, notation.parse(declared, "long_pad a short_pad rest"))
}

test "a footprint tells where a field's pieces are, as well as where it starts and ends" {
  declared = record_of("char a[100], short_pad[8], long_pad[16], rest[4];")
  traced = trace_of(declared, "0 t r a[0] a[50]")
  judging = Judge(declared, traced, traced.segments[0], machine_of(1, 2, 64), has_floors: true)
  expect placement(judging, notation.parse(declared, "short_pad a long_pad rest"))
    != placement(judging, notation.parse(declared, "long_pad a short_pad rest"))
}

test "a host's floor includes the reads of the indexes that it holds" {
  declared = record_of("int a, b;")
  traced = trace_of(declared, "0 t r b\n0 t r a\n99 t r b")
  judging = Judge(declared, traced, traced.segments[0], machine_of(1, 8, 64), has_floors: true)
  expect judging.floor_of(notation.parse(declared, "a | b @a"), 0)[0] == 2
}
