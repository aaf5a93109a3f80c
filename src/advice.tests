import random
import ./helpers { Case, loop_over, machine_of, random_case, random_division, record_of, trace_of }
import ./notation
import ./plain_trace

// Returns the proposal that's recommended.
fn chosen(text: Str, proposals: [Str], pins: Str = "", fetch_price: u32 = 40) -> Text? {
  members = "int a, b; char big[120];"
  declared = record_of(members, pins)
  divisions = proposals.map(proposal => notation.parse(record_of(members), proposal))
  machine = Machine { ..machine_of(4, 4, 64), fetch_price }
  advice = choose(declared, trace_of(declared, text), machine, divisions)
  advice.better.map(outcome => notation.format(declared, outcome.divided))
}

test "the cheapest proposal is chosen, and the first of any that tie" {
  expect chosen(loop_over(0, 64, "t r a"), ["a b | big", "a | b big", "a | b | big"]) == "a | b big"
}

test "a division that only ties with the original isn't recommended" {
  expect chosen(loop_over(0, 64, "t r a"), ["a big b"]) is none
  expect chosen(loop_over(0, 64, "t r a"), []) is none
  expect chosen("", ["a | b big"]) is none
}

test "index reads can outweigh the fetches that they save" {
  text = loop_over(0, 64, "t r a") + loop_over(0, 64, "t r a") + loop_over(0, 256, "t r b")
  expect chosen(text, ["a @ | b big"], fetch_price: 2) == "a @ | b big"
  expect chosen(text, ["a @ | b big"], fetch_price: 1) is none
}

test "a cheaper proposal is passed over unless what it indexes is touched, and rare" {
  proposals = [each("a | b @ | big", "a | b @a | big")]
  expect chosen(loop_over(0, 64, "t r a") + loop_over(0, 16, "t r b"), proposals) == proposals[0]
  expect chosen(loop_over(0, 64, "t r a") + loop_over(0, 17, "t r b"), proposals) is none
  expect chosen(loop_over(0, 63, "t r a") + loop_over(0, 16, "t r b"), proposals) is none
  expect chosen(loop_over(0, 64, "t r a"), proposals) is none
}

test "a part is rare by how many instances touch any of its fields" (seed: u64) {
  var rng = random.new(seed)
  Case { declared, text, traced, .. } = random_case(edit rng)
  lines = plain_trace.lines(declared, text)
  all = Set.of(lines.map(line => line.instance))
  for part in random_division(declared.fields.size, edit rng).parts {
    uses = lines.filter(line => part.fields.any(id => line.fields.has(id)))
    touching = Set.of(uses.map(line => line.instance))
    expect Rows(traced, part.fields).count == touching.size
    expect is_rare(traced, part.fields) == (0 < 4 * touching.size <= all.size)
  }
}

test "a cheaper proposal that splits a pin is passed over" {
  expect chosen(loop_over(0, 64, "t r a"), ["a | b big", "a b | big"], "#pragma pin(a, b)")
    == "a b | big"
}

test "threads that write only pieces of two fields make them rivals" {
  both = loop_over(0, 64, "one r a big[119]") + loop_over(0, 64, "one w a")
  expect chosen(both + loop_over(0, 64, "two w big[119]"), ["big a | b"]) is none
  expect chosen(both + loop_over(0, 64, "two r big[119]"), ["big a | b"]) == "big a | b"
}

test "rivals share a part only if they're pinned" {
  rivals = loop_over(0, 64, "one w a") + loop_over(0, 64, "two w b")
  expect chosen(rivals, ["a b | big"]) is none
  expect chosen(rivals, ["a b | big"], "#pragma pin(a, b)") == "a b | big"
  set_up = loop_over(0, 64, "setup w a b")
  expect chosen(set_up + loop_over(0, 64, "one w a"), ["a b | big"]) == "a b | big"
  expect chosen(set_up + rivals, ["a b | big"]) is none
}

test "a cheaper proposal is passed over if it has too many parts" {
  declared = record_of("int a, b; char big[120];")
  traced = trace_of(declared, loop_over(0, 64, "t r a") + loop_over(0, 8, "t r b"))
  proposals = ["a b | big", "a | b @ | big"].map(text => notation.parse(declared, text))
  choices = [1, 2, 3].map(max_parts => {
    choose(declared, traced, machine_of(4, 4, 64), proposals, max_parts).better?.divided
  })

  expect choices == [none, proposals[0], proposals[1]]
}
