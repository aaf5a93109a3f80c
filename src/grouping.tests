import random
import ./helpers { random_case, record_of, trace_of }
import ./notation
import ./sample

fn all_guesses(declared: Record, traced: Trace) -> List<Division> {
  Grouping(declared, traced, sample.sample(traced, 1, 1000)).guesses
}

fn guessed(text: Str, pins: Str = "") -> List<Text> {
  declared = record_of("int a, b, c, d, e;", pins)
  all_guesses(declared, trace_of(declared, text)).map(guess => notation.format(declared, guess))
}

test "fields are grouped by how often they're visited together" {
  expect guessed("0 t r a b c\n1 t r a b\n2 t r d") == [
    "a b | c | d | e",
    "a b | c | d | e",
    "a b c | d | e",
    "a b c | d | e",
    "a b c d | e",
    "a | b | c | d | e",
  ]
}

test "a stay can take several lines, with another thread's between them" {
  expect guessed("0 one r a\n5 two r c\n0 one r b\n5 two r d")[0] == "a b | c d | e"
}

test "pinned fields stay together, and rivals stay apart" {
  expect guessed("0 one r a b\n0 one w a\n0 two w b", "#pragma pin(a, e)")[4] == "a e | b | c d"
}

test "every guess is allowed" (seed: u64) {
  var rng = random.new(seed)
  case = random_case(edit rng)
  for guess in all_guesses(case.declared, case.traced) {
    expect advice.is_allowed(case.declared, case.traced, case.declared.pin_leaders(), guess)
  }
}
