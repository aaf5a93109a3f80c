import ./helpers { record_of, trace_of }
import ./notation

fn neighbors(start: Str, fields: List<Size>) -> List<Text> {
  declared = record_of("char a; double b; int c, d;")
  traced = trace_of(declared, "0 t r a a a a c c d")
  divided = notation.parse(declared, start)
  bundle = Bundle { fields, accesses: 0 }
  moves_for(divided, bundle).map(move => {
    notation.format(declared, tidy(declared, traced, apply(divided, bundle, move)))
  })
}

test "a bundle can leave its part, alone or for another" {
  expect neighbors("b a | c d", [0]) == ["a | c d | b", "c d a | b"]
}

test "a part can be merged, or put behind an index" {
  expect neighbors("b a | c d", [2, 3]) == ["b c d a", "b a | c d @b", "b a | c d @"]
  expect neighbors("b a | c d @", [2, 3]) == ["b a | c d", "b c d a", "b a | c d @b"]
}
