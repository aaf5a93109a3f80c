import random
import ./helpers { random_case, random_division, record_of }

fn parsed(text: Str) -> Division {
  parse(record_of("int a, b, c, d;", "#pragma pin(a, b)"), text)
}

fn mistake(text: Str) -> Text {
  _ = parsed(text) catch NotationError(e) { return e.message }
  "accepted"
}

test "each kind of storage can be written" {
  expect parsed("b a|c @ | d @a").parts == [
    Part { fields: [1, 0] },
    Part { fields: [2], storage: :index_array },
    Part { fields: [3], storage: :index_beside(0) },
  ]
}

test "a division that's printed reads back the same" (seed: u64) {
  var rng = random.new(seed)
  declared = Record { ..random_case(edit rng).declared, pins: [] }
  divided = random_division(declared.fields.size, edit rng)
  expect parse(declared, format(declared, divided)) == divided
}

test "a mistake is explained" {
  expect mistake("a b | c") == "d is in no part"
  expect mistake("a b c | c d") == "c appears more than once"
  expect mistake("a c | b d") == "a and b are pinned together"
  expect mistake("a b | c d |") == "a part has no fields"
  expect mistake("a b | c e") == "the record has no field e"
  expect mistake("a b | c @ | d @c") == "c is behind an index, so it can't have one beside it"
}
