import random
import ./division { Part }
import ./helpers { machine_of, random_case, random_division, record_of, trace_of }
import ./plain

test "a loop over two small fields, counted by hand" {
  declared = record_of("int x; char name[120]; int y;")
  traced =
    trace_of(declared, List.filled_by(64, n => "{n} t r x y").join("\n") + "\n0 t w name name")
  machine = machine_of(2, 2, 64)
  expect replay(declared, traced, machine, division.original(declared))
    == Counts { accesses: 130, index_reads: 0, fetches: 128 + 2, invalidations: 0 }

  // The hot rows take 12 lines. The index is then fetched again, and the name takes two more.
  parts: List<Part> = [Part { fields: [0, 2] }, Part { fields: [1], storage: :index_beside(0) }]
  expect replay(declared, traced, machine, Division { parts })
    == Counts { accesses: 130, index_reads: 1, fetches: 12 + 1 + 2, invalidations: 0 }
}

test "the cost includes every count" {
  machine = Machine { ..machine_of(1, 1, 64), fetch_price: 100, invalidation_price: 1000 }
  expect machine.cost(Counts { accesses: 1, index_reads: 20, fetches: 3, invalidations: 4 }) == 4321
}

test "the counts are those of the plain replay" (seed: u64) {
  var rng = random.new(seed)
  case = random_case(edit rng)
  divided = random_division(case.declared.fields.size, edit rng)
  expect replay(case.declared, case.traced, case.machine, divided)
    == plain.replay(case.declared, case.text, case.machine, divided)
}

test "the largest record and the highest instance don't overflow an address" {
  declared = record_of("char a; int b; char c[67108856];")
  traced = trace_of(declared, "4294967295 t w a b c")
  parts: List<Part> = [Part { fields: [2] }, Part { fields: [1, 0], storage: :index_beside(2) }]
  expect replay(declared, traced, machine_of(1, 2, 1 << 20), Division { parts }).index_reads == 1
}

test "the counts are those of the plain replay, with more than 64 threads" (seed: u64) {
  var rng = random.new(seed)
  declared = record_of("long a, b;")
  lines = List.filled_by(300, _ => {
    "{rng.below(12)} t{rng.below(100)} {["r a", "r b", "r a b", "w b"][rng.below(4)]}"
  })

  text = lines.join("\n")
  machine = machine_of(2, 1, 16)
  divided = random_division(2, edit rng)
  expect replay(declared, trace_of(declared, text), machine, divided)
    == plain.replay(declared, text, machine, divided)
}
