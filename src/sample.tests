import ./helpers { record_of, trace_of }

// Line n is about instance n, so a step shows where it came from.
fn numbered(line_count: Size, field_on: fn(Int) -> Text) -> Trace {
  text = List.filled_by(line_count, n => "{n} t r {field_on(n)}").join("\n")
  trace_of(record_of("int a, b, c;"), text)
}

test "a short trace is kept whole" {
  traced = numbered(40, _ => "a")
  expect Sample(traced, 4, 10).steps == traced.steps
}

test "a long trace gives a window from each stretch" {
  instances = Sample(numbered(1000, _ => "a"), 4, 10).steps.map(step => Int(step.instance))
  expect instances.size == 40
  for k in 0..4 {
    (first, last) = (instances[10 * k], instances[10 * k + 9])
    expect 250 * k <= first and last == first + 9 and last < 250 * (k + 1)
  }
}

type Few = Int where 1 <= it <= 8

test "the sample keeps each step's meaning and order, and misses no field" (
  extra_lines: u8,
  rare_line: u8,
  window_count: Few,
  window_size: Few,
) {
  line_count = Int(rare_line) + 1 + Int(extra_lines)
  traced = numbered(line_count, n => if n == rare_line { "c" } else { ["a", "b a"][n % 2] })
  sample = Sample(traced, window_count, window_size)
  for at, step in sample.steps {
    expect sample.actions[step.action] == traced.actions[traced.steps[step.instance].action]
    expect at == 0 or sample.steps[at - 1].instance < step.instance
  }

  expect Set.of(sample.actions.flat_map(action => action.fields))
    == Set.of(traced.actions.flat_map(action => action.fields))
}
