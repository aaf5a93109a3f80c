// Why neighboring bytes can be touched as one span.
part of replay_rules

pub proof fn lines_are_near(a: Int, b: Int, line_bytes: Int) {
  require line_bytes > 0, a <= b
  claim line_of(a, line_bytes) <= line_of(b, line_bytes)
  claim if b <= a + line_bytes { line_of(b, line_bytes) <= line_of(a, line_bytes) + 1 }
  claim if b == a + line_bytes { line_of(b, line_bytes) == line_of(a, line_bytes) + 1 }
}

pub proof fn sweeps_join(thread: Int, is_write: Bool, a: Int, b: Int, c: Int, d: Int) {
  require a <= b <= c <= b + 1, c <= d
  claim squeezed(sweep(thread, is_write, a, b) + sweep(thread, is_write, c, d))
    == squeezed(sweep(thread, is_write, a, d))
  decreases d - c

  last = Touch { thread, line: d, is_write }
  if d == c {
    prove sweep(thread, is_write, c, d) == [last]
    cache_rules.one_more(sweep(thread, is_write, a, b), last)
  } else {
    sweeps_join(thread, is_write, a, b, c, d - 1)
    shorter = sweep(thread, is_write, a, b) + sweep(thread, is_write, c, d - 1)
    squeezed_join(shorter, [last], sweep(thread, is_write, a, d - 1), [last])
    prove shorter + [last] == sweep(thread, is_write, a, b) + sweep(thread, is_write, c, d)
  }
}
