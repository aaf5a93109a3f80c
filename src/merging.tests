import random
import ./helpers { record_of, trace_of }
import ./moves
import ./notation

fn folded(start: Str, max_parts: PartLimit, text: Str = "") -> Text? {
  declared = record_of("int a, b, c, d;")
  fold(trace_of(declared, text), notation.parse(declared, start), max_parts)
    .map(divided => notation.format(declared, divided))
}

test "the parts past the limit join the last one that's kept" {
  expect folded("a | b @a | c | d", 4) == "a | b @a | c | d"
  expect folded("a | b @a | c | d", 2) == "a | b c d"
  expect folded("a | b @a | c | d", 1) == "a b c d"
}

test "a part doesn't join its rival" {
  expect folded("a | b | c | d", 2, "0 one w b\n0 two w c") == "a c | b d"
  expect folded("a | b | c | d", 1, "0 one w b\n0 two w c") is none
}

test "dealing keeps parts whole and rivals apart, and can end in any such way" {
  declared = record_of("int a, b, c, d;")
  traced = trace_of(declared, "0 one w b\n0 two w c")
  start = notation.parse(declared, "a d | b | c @a")
  var rng = random.new(1), seen = Set<Text>()
  for _ in 0..20 {
    dealt = deal(traced, start, 2, edit rng) else panic("two parts are enough")
    seen.add(notation.format(declared, moves.tidy(declared, traced, dealt)))
  }

  expect seen == Set.of<Text>(["a b d | c", "a c d | b"])
  expect deal(traced, start, 1, edit rng) is none
}

// The nth field is written by the threads that are the bits of the nth number.
fn written_by(writers: [Int]) -> Text {
  var text = ""
  for id, bits in writers {
    for thread in 0..32 {
      if (bits >> thread) & 1 == 1 { text.add("0 t{thread} w f{id}\n") }
    }
  }

  text
}

fn separated(writers: [Int], max_parts: PartLimit, budget: Int = usual_comparisons) -> Text {
  declared = helpers.numbered_record(writers.size)
  traced = trace_of(declared, written_by(writers))
  match separate_rivals(traced, grouping.bundles(declared, traced), max_parts, budget) {
    :found(divided) => notation.format(declared, divided)
    :impossible => "impossible"
    :gave_up => "gave up"
  }
}

test "a field is moved to make room for a rival, unless the budget is spent" {
  writers = [0b010, 0b001, 0b011, 0b110]
  expect separated(writers, 2) == "f0 f3 | f1 f2"
  expect separated(writers, 1) == "impossible"
  expect separated(writers, 2, budget: 6) == "gave up"
}

test "many fields with the same writers count as one" {
  writers = List.filled_by(300, id => [0, 0b1111, 0b01, 0b10, 0b100][id % 5])
  expect separated(writers, 3, budget: 10).count("|") == 2
}

test "a limit isn't called too low by a search that gave up" {
  declared = helpers.numbered_record(3)
  traced = trace_of(declared, written_by([0b001, 0b010, 0b100]))
  expect is_too_low(declared, traced, 2, effort: 1)
  expect not is_too_low(declared, traced, 2, effort: 0)
}
