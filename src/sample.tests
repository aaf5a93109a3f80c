import ./helpers {
  lines_of, numbered_record, random_limits, record_of, steps_of, trace_of, untidy_text,
}
import ./plain_trace

// Line n is about instance n, so a step shows where it came from.
fn numbered(line_count: Size, field_on: fn(Int) -> Text) -> Trace {
  text = List.filled_by(line_count, n => "{n} t r {field_on(n)}").join("\n")
  trace_of(record_of("int a, b, c;"), text)
}

test "a short trace is kept whole" {
  traced = numbered(40, _ => "a")
  expect steps_of(sample(traced, 4, 10)) == steps_of(traced.segments[0])
}

test "a long trace gives a window from each stretch" {
  instances = steps_of(sample(numbered(1000, _ => "a"), 4, 10)).map(step => Int(step.instance))
  expect instances.size == 40
  for k in 0..4 {
    (first, last) = (instances[10 * k], instances[10 * k + 9])
    expect 250 * k <= first and last == first + 9 and last < 250 * (k + 1)
  }
}

type Few = Int where 1 <= it <= 8

test "the sample keeps each step's meaning and order, and misses no field" (
  extra_lines: u8,
  rare_line: u8,
  window_count: Few,
  window_size: Few,
) {
  line_count = Int(rare_line) + 1 + Int(extra_lines)
  traced = numbered(line_count, n => if n == rare_line { "c" } else { ["a", "b a"][n % 2] })
  declared = record_of("int a, b, c;")
  all = lines_of(declared, traced, traced.segments)
  kept = lines_of(declared, traced, [sample(traced, window_count, window_size)])
  for at, line in kept {
    expect line == all[line.instance]
    expect at == 0 or kept[at - 1].instance < line.instance
  }

  expect Set.of(kept.flat_map(line => line.fields)) == Set.of(all.flat_map(line => line.fields))
}

test "the sample is the plain one, with one action for each meaning, however spelled" (
  seed: u64,
  window_count: Few,
  window_size: Few,
) {
  var rng = random.new(seed)
  declared = numbered_record(1 + rng.below(60))
  text = untidy_text(declared.fields.size, edit rng)
  traced = trace_of(declared, text, random_limits(edit rng))
  sampled = sample(traced, window_count, window_size)
  expected = plain_trace.sample(plain_trace.lines(declared, text), window_count, window_size)
  meanings = Set.of(expected.map(line => (line.thread, line.is_write, line.fields, line.bytes)))
  expect sampled.actions.count() == meanings.size
  expect lines_of(declared, traced, [sampled]) == expected
}

// The search sees no more of a trace's lines than this, so it can't tell the two apart.
test "spacing, comments and line ends don't change the sample" (
  seed: u64,
  window_count: Few,
  window_size: Few,
) {
  var rng = random.new(seed)
  declared = numbered_record(1 + rng.below(3))
  text = untidy_text(declared.fields.size, edit rng)
  tidy = plain_trace.lines(declared, text).map(line => {
    names = List
      .filled_by(line.fields.size, k => {
        (field, bytes) = (declared.fields[line.fields[k]], line.bytes[k])
        if bytes.size == field.shape.size { field.name } else { "{field.name}[{bytes[0] / 2}]" }
      })
      .join(" ")

    "{line.instance} {line.thread} {if line.is_write { "w" } else { "r" }} {names}\n"
  })

  expect sample(trace_of(declared, text, random_limits(edit rng)), window_count, window_size)
    == sample(trace_of(declared, tidy.join("")), window_count, window_size)
}
