import random
import ./division { Part }
import ./helpers {
  loop_over, machine_of, random_case, random_division, random_limits, record_of, trace_of,
}
import ./plain

test "a loop over two small fields, counted by hand" {
  declared = record_of("int x; char name[120]; int y;")
  traced = trace_of(declared, loop_over(0, 64, "t r x y") + "0 t w name name")
  machine = machine_of(2, 2, 64)
  expect replay(declared, traced, machine, division.original(declared))
    == Counts { accesses: 130, index_reads: 0, fetches: 128 + 2, invalidations: 0 }

  // The hot rows take 12 lines. The index is then fetched again, and the name takes two more.
  parts: List<Part> = [Part { fields: [0, 2] }, Part { fields: [1], storage: :index_beside(0) }]
  expect replay(declared, traced, machine, Division { parts })
    == Counts { accesses: 130, index_reads: 1, fetches: 12 + 1 + 2, invalidations: 0 }
}

test "a piece is charged for its own lines, and a write to it takes no others" {
  declared = record_of("char tag; short sizes[256];")
  traced = trace_of(declared, "0 one r sizes[0] sizes[31]\n0 two w sizes[30]\n0 one r sizes[31]")
  machine = machine_of(8, 2, 64)
  expect replay(declared, traced, machine, division.original(declared))
    == Counts { accesses: 4, index_reads: 0, fetches: 3, invalidations: 1 }

  // With no tag before them, the first 32 items are in one line.
  parts: List<Part> = [Part { fields: [1] }, Part { fields: [0] }]
  expect replay(declared, trace_of(declared, "0 one r sizes[0] sizes[31]"), machine, Division {
    parts,
  }).fetches == 1
}

test "the cost includes every count" {
  machine = Machine { ..machine_of(1, 1, 64), fetch_price: 100, invalidation_price: 1000 }
  expect machine.cost(Counts { accesses: 1, index_reads: 20, fetches: 3, invalidations: 4 }) == 4321
}

test "the counts are those of the plain replay" (seed: u64) {
  var rng = random.new(seed)
  case = random_case(edit rng, has_pieces: each(false, true))
  divided = random_division(case.declared.fields.size, edit rng)
  expect replay(case.declared, case.traced, case.machine, divided)
    == plain.replay(case.declared, case.text, case.machine, divided)
}

test "the largest record and the highest instance don't overflow an address" {
  declared = record_of("char a; int b; char c[67108856];")
  traced = trace_of(declared, "4294967295 t w a b c")
  parts: List<Part> = [Part { fields: [2] }, Part { fields: [1, 0], storage: :index_beside(2) }]
  expect replay(declared, traced, machine_of(1, 2, 1 << 20), Division { parts }).index_reads == 1
}

test "the counts are those of the plain replay, with more than 64 threads" (seed: u64) {
  var rng = random.new(seed)
  declared = record_of("long a, b;")
  lines = List.filled_by(300, _ => {
    "{rng.below(12)} t{rng.below(100)} {["r a", "r b", "r a b", "w b"][rng.below(4)]}"
  })

  text = lines.join("\n")
  machine = machine_of(2, 1, 16)
  divided = random_division(2, edit rng)
  expect replay(declared, trace_of(declared, text), machine, divided)
    == plain.replay(declared, text, machine, divided)
}

test "the counts are those of the plain replay, with more than 8 ways" (seed: u64) {
  var rng = random.new(seed)
  case = random_case(edit rng, has_pieces: each(false, true))
  machine = machine_of(1 << rng.below(3), 9 + rng.below(12), 1 << rng.below(6))
  divided = random_division(case.declared.fields.size, edit rng)
  expect replay(case.declared, case.traced, machine, divided)
    == plain.replay(case.declared, case.text, machine, divided)
}

test "the counts are those of the plain replay, with full sets of up to 300 ways" (seed: u64) {
  var rng = random.new(seed)
  declared = record_of("char a;")
  machine = machine_of(1 << rng.below(2), 9 + rng.below(292), 1)
  spread = 1 + rng.below(4 * machine.geometry.lines())
  thread_count = 1 + rng.below(3)
  text = List
    .filled_by(2000, _ => {
      "{rng.below(spread)} t{rng.below(thread_count)} {if rng.below(8) == 0 { "w" } else { "r" }} a\n"
    })
    .join("")

  divided = division.original(declared)
  expect replay(declared, trace_of(declared, text), machine, divided)
    == plain.replay(declared, text, machine, divided)
}

// The proofs take each instance's row from the code, and the plain replay can't reach these.
test "sparse instances get the rows of an indexed part in order" (far: List<u32>, near: List<u8>) {
  declared = record_of("int a, b;")
  instances = far + near.map(n => u32(n) + 1_000_000)
  lines =
    List.filled_by(instances.size, k => "{instances[k]} t r {if k % 3 == 0 { "a" } else { "b" }}")
  traced = trace_of(declared, lines.join("\n"))
  with_rows =
    Set.of(List.filled_by(instances.size.ceil_div(3), k => instances[3 * k])).keys().sorted()
  rows = layout.Rows(traced, [0])
  expect rows.count == with_rows.size
  for row, instance in with_rows { expect rows.row_of(traced.slots.slot_of(instance)) == row }
}

// Replays with the general model, whether or not the vector one could be used.
fn general_replay(declared: Record, traced: Trace, machine: Machine, divided: Division) -> Counts {
  geometry = machine.geometry
  placed = Layout(declared, traced, divided, geometry.line_bytes)
  model: Model = :general(Caches(geometry, traced.thread_names.size), [])
  compiled = Routines(placed, traced.slots, geometry.line_bytes, everywhere)
  Replay { model, compiled }.run_all(traced.segments)
}

test "the general model's counts are those of the plain replay" (seed: u64) {
  var rng = random.new(seed)
  case = random_case(edit rng, has_pieces: each(false, true))
  divided = random_division(case.declared.fields.size, edit rng)
  expect general_replay(case.declared, case.traced, case.machine, divided)
    == plain.replay(case.declared, case.text, case.machine, divided)
}

// These are too long, or their instances too high, for the plain replay.
test "the two models agree, for any ways, threads, sizes and instances" (seed: u64) {
  var rng = random.new(seed)
  members = List.filled_by(12, id => {
    "{["char", "short", "int", "long"][rng.below(4)]} f{id}[{1 + rng.below(1 << rng.below(6))}];"
  })

  declared = record_of(members.join(" "))
  thread_count = 1 + rng.below([4, 34][rng.below(2)])
  lowest = rng.below(1 << rng.below(32))
  spread = 1 + rng.below(100)
  lines = List.filled_by(rng.below(700), _ => {
    names = List.filled_by(1 + rng.below(1 + rng.below(10)), _ => "f{rng.below(12)}").join(" ")
    "{lowest + rng.below(spread)} t{rng.below(thread_count)} {["r", "r", "w"][rng.below(3)]} {names}"
  })

  traced = trace_of(declared, lines.join("\n"), random_limits(edit rng))
  machine = machine_of(1 << rng.below(5), min(1 + rng.below(12), 8), 4 << rng.below(7))
  divided = random_division(12, edit rng)
  expect replay(declared, traced, machine, divided)
    == general_replay(declared, traced, machine, divided)
}

test "the vector model is used up to its limits, and is right there" {
  declared = record_of("char a;")
  (highest, line_bytes, is_vector) = each(
    (4_294_967_294, 64, true),
    (4_294_967_295, 64, false),
    (536_870_911, 1, true),
    (536_870_912, 1, false),
  )

  traced = trace_of(declared, "0 one r a\n{highest} one r a\n{highest} two w a\n0 one r a")
  machine = machine_of(1, 8, line_bytes)
  placed = Layout(declared, traced, division.original(declared), line_bytes)
  expect (Model(placed, machine.geometry, 2, everywhere) is :vector(_)) == is_vector
  expect replay(declared, traced, machine, division.original(declared))
    == Counts { accesses: 4, index_reads: 0, fetches: 3, invalidations: 1 }
}

test "a step with more lines than the queue holds is replayed whole" {
  declared = record_of("char a[8]; char big[5000];")
  traced = trace_of(declared, "0 t r a\n".repeat(300) + "0 t r big a\n" + "0 t r a\n".repeat(300))
  expect replay(declared, traced, machine_of(2, 4, 1), division.original(declared)).fetches == 5016
}
