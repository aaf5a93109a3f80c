import ./helpers { record_of, trace_of }
import ./notation

fn folded(start: Str, max_parts: PartLimit, text: Str = "") -> Text? {
  declared = record_of("int a, b, c, d;")
  fold(trace_of(declared, text), notation.parse(declared, start), max_parts)
    .map(divided => notation.format(declared, divided))
}

test "the parts past the limit join the last one that's kept" {
  expect folded("a | b @a | c | d", 4) == "a | b @a | c | d"
  expect folded("a | b @a | c | d", 2) == "a | b c d"
  expect folded("a | b @a | c | d", 1) == "a b c d"
}

test "a part doesn't join its rival" {
  expect folded("a | b | c | d", 2, "0 one w b\n0 two w c") == "a c | b d"
  expect folded("a | b | c | d", 1, "0 one w b\n0 two w c") is none
}
