import ./helpers { record_of, trace_of }

fn parsed(text: Str) -> Trace { trace_of(record_of("int a, b, c;"), text) }

test "a trace is read into steps, and each field's use is counted" {
  found = parsed("# a comment\n70 main r a b\n\n 3\tio  w b b\n900 main r a b\n3 main w b")
  expect found.steps.map(step => (step.instance, step.action))
    == [(70, 0), (3, 1), (900, 0), (3, 2)]
  expect found.actions[1] == Action { thread: 1, is_write: true, fields: [1, 1] }
  expect found.thread_names == ["main", "io"]
  expect (found.instance_count, found.touched_count) == (901, 3)
  expect found.usage.map(usage => (usage.reads, usage.writes)) == [(2, 0), (2, 3), (0, 0)]
  expect found.usage.map(usage => usage.writers.list()) == [[], [0, 1], []]
  expect found.usage.map(usage => usage.instance_ranks.list()) == [[1, 2], [0, 1, 2], []]
}

test "an instance's rank is the number of lower ones" (near: List<u8>, far: List<u32>) {
  instances = near.map(n => u32(n)) + far
  found = parsed(instances.map(n => "{n} t r a").join("\n"))
  distinct = Set.of(instances).keys()
  expect found.touched_count == distinct.size
  expect found.steps.map(step => Int(step.rank))
    == instances.map(n => Int(distinct.count(other => other < n)))
}

test "a mistake is reported with its line" {
  expect parsed(
    "\n{each("x", "-1", "1.5", "4294967296", "99999999999999999999")} t r a"
  ) fails LineError { line: 2, message: "expected an instance from 0 to 4294967295" }
  expect parsed(each("1", "1 t", "1 t r")) fails LineError {
    line: 1,
    message: "expected INSTANCE THREAD r|w FIELD...",
  }

  expect parsed("1 t a b") fails LineError { line: 1, message: "expected r or w, but found a" }
  expect parsed("1 t r a\n1 t r a d") fails LineError {
    line: 2,
    message: "the record has no field d",
  }
}

test "a damaged line doesn't panic" (position: u8, new_byte: u8?) {
  var line = copy "4294967295 main w a b".bytes, builder = Builder(record_of("int a, b;"))
  at = Int(position) % line.size
  if new_byte is some(byte) { line[at] = byte } else { line.truncate(at) }
  builder.add_line(line) catch e { expect e.line == 1 }
  expect builder.finish().steps.size <= 1
}
