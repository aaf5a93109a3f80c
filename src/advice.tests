import ./helpers { machine_of, record_of, trace_of }
import ./notation

// Runs each line as a loop over 64 instances, and returns the proposal that's recommended.
fn chosen(lines: [Str], proposals: [Str], pins: Str = "", fetch_price: u32 = 40) -> Text? {
  members = "int a, b; char big[120];"
  declared = record_of(members, pins)
  text = lines.flat_map(line => List.filled_by(64, n => "{n} {line}\n")).join("")
  divisions = proposals.map(proposal => notation.parse(record_of(members), proposal))
  machine = Machine { ..machine_of(4, 4, 64), fetch_price }
  advice = choose(declared, trace_of(declared, text), machine, divisions)
  advice.better.map(outcome => notation.format(declared, outcome.divided))
}

test "the cheapest proposal is chosen, and the first of any that tie" {
  expect chosen(["t r a"], ["a b | big", "a | b big", "a | b | big"]) == "a | b big"
}

test "a division that only ties with the original isn't recommended" {
  expect chosen(["t r a"], ["a big b"]) is none
  expect chosen(["t r a"], []) is none
  expect chosen([], ["a | b big"]) is none
}

test "index reads can outweigh the fetches that they save" {
  lines = ["t r a", "t r a"]
  expect chosen(lines, ["a @ | b big"], fetch_price: 2) == "a @ | b big"
  expect chosen(lines, ["a @ | b big"], fetch_price: 1) is none
}

test "a cheaper proposal that splits a pin is passed over" {
  expect chosen(["t r a"], ["a | b big", "a b | big"], "#pragma pin(a, b)") == "a b | big"
}

test "rivals share a part only if they're pinned" {
  rivals = ["one w a", "two w b"]
  expect chosen(rivals, ["a b | big"]) is none
  expect chosen(rivals, ["a b | big"], "#pragma pin(a, b)") == "a b | big"
  expect chosen(["setup w a b", "one w a"], ["a b | big"]) == "a b | big"
  expect chosen(["setup w a b", "one w a", "two w b"], ["a b | big"]) is none
}
