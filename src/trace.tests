import random
import ./excerpt { Builder }
import ./helpers {
  AddressCase, lines_of, numbered_record, random_addresses, random_case, random_limits, record_of,
  steps_of, trace_of, untidy_text,
}
import ./lines { LineError }
import ./packer { SegmentLimits }
import ./plain_trace

fn parsed(text: Str) -> Trace { trace_of(record_of("int a, b, c;"), text) }

test "a trace is read into steps, and each field's use is counted" {
  found = parsed("# a comment\n70 main r a b\n\n 3\tio  w b b\n900 main r a b\n3 main w b")
  expect steps_of(found.segments[0]).map(step => (step.instance, step.action))
    == [(70, 0), (3, 1), (900, 0), (3, 2)]
  second = found.segments[0].actions.at(1)
  expect second.thread == 1 and second.is_write and second.fields == [1, 1]
  expect found.thread_names == ["main", "io"]
  expect (found.instance_count, found.touched_count) == (901, 3)
  expect found.usage.map(used => (used.reads, used.writes)) == [(2, 0), (2, 3), (0, 0)]
  expect found.usage.map(used => used.writers.list()) == [[], [0, 1], []]
  expect found.usage.map(used => used.instance_slots.list()) == [[70, 900], [3, 70, 900], []]
}

test "a sparse instance's slot is the number of lower ones" (near: List<u8>, far: List<u32>) {
  instances = near.map(n => u32(n)) + far + [1_000_000]
  found = parsed(instances.map(n => "{n} t r a").join("\n"))
  distinct = Set.of(instances).keys()
  expect found.touched_count == distinct.size
  expect instances.map(n => Int(found.slots.slot_of(n)))
    == instances.map(n => Int(distinct.count(other => other < n)))
}

test "a mistake is reported with its line" {
  expect parsed(
    "\n{each("x", "-1", "1.5", "4294967296", "99999999999999999999")} t r a"
  ) fails LineError { line: 2, message: "expected an instance from 0 to 4294967295" }
  expect parsed(each("1", "1 t", "1 t r")) fails LineError {
    line: 1,
    message: "expected INSTANCE THREAD r|w FIELD...",
  }

  expect parsed("1 t a b") fails LineError { line: 1, message: "expected r or w, but found a" }
  expect parsed("1 t r a\n1 t r a d") fails LineError {
    line: 2,
    message: "the record has no field d",
  }

  expect parsed("1 t r a\n1 t r a b[0]") fails LineError { line: 2, message: "b isn't an array" }
}

test "a damaged line doesn't panic" (position: u8, new_byte: u8?) {
  declared = record_of("int a, b, c[12];")
  var line = copy "4294967295 main w a b c[11]".bytes, builder = Builder(declared)
  at = Int(position) % line.size
  if new_byte is some(byte) { line[at] = byte } else { line.truncate(at) }
  builder.add_line(line) catch e { expect e.line == 1 }
  expect builder.finish().segments.sum(segment => segment.step_count) <= 1
}

test "the steps and the usage are those of the plain reader" (seed: u64) {
  var rng = random.new(seed)
  field_count = 1 + rng.below([3, 200][rng.below(2)])
  check_against_plain(
    numbered_record(field_count),
    untidy_text(field_count, edit rng),
    random_limits(edit rng),
  )
}

test "a record with too many fields for passes gets the same usage" {
  var rng = random.new(1)
  check_against_plain(numbered_record(1025), untidy_text(1025, edit rng), SegmentLimits {
    steps: 9,
  })
}

fn check_against_plain(declared: Record, text: Str, limits: SegmentLimits) {
  found = trace_of(declared, text, limits)
  expected = plain_trace.lines(declared, text)
  expect lines_of(declared, found, found.segments) == expected
  expect found.thread_names == Set.of(expected.map(line => line.thread)).keys()

  instances = Set.of(expected.map(line => line.instance)).keys().sorted()
  expect (found.step_count, found.touched_count) == (expected.size, instances.size)
  expect found.instance_count == (instances.last() else -1) + 1
  slot_list = instances.map(n => found.slots.slot_of(u32(n)))
  expect slot_list == Set.of(slot_list).keys().sorted()

  for id, used in found.usage {
    uses = expected.filter(line => line.fields.has(id))
    writes = uses.filter(line => line.is_write)
    expect used.accesses() == uses.sum(line => line.fields.count(field => field == id))
    expect used.writes == writes.sum(line => line.fields.count(field => field == id))
    expect Set.of(used.writers.list().map(thread => found.thread_names[thread]))
      == Set.of(writes.map(line => line.thread))
    expect Set.of(used.instance_slots.list())
      == Set.of(uses.map(line => found.slots.slot_of(u32(line.instance))))
  }
}

// Returns the lines that were read, or the mistake.
fn outcome(add: fn(edit Builder) fails LineError) -> (List<plain_trace.Line>, LineError?) {
  declared = numbered_record(3)
  var builder = Builder(declared)
  add(edit builder) catch e { return ([], e) }
  found = Trace(declared, builder.finish())
  (lines_of(declared, found, found.segments), none)
}

test "a damaged trace is read in batches just as it is line by line" (seed: u64, any_byte: u8) {
  var rng = random.new(seed)
  var text = concat([untidy_text(3, edit rng), "\n\n"])
  at = rng.below(text.size - 1)
  byte = [any_byte, 0, '\n', '\r', ' ', '/', ':', '9', 0xb0][rng.below(9)]
  if rng.below(2) == 0 { text[at] = byte } else { text.insert(at, byte) }
  expect outcome((edit builder) => builder.add_lines(text)) == outcome((edit builder) => {
    for line in text[..text.size - 1].split('\n') {
      builder.add_line(line.strip_suffix("\r") else line)
    }
  })
}

test "a line that's nearly a known one is still refused" {
  known = "1 t r a\n".repeat(300)
  bad = each("4294967296 t r a", "10000000000000000 t r a", "1x t r a", " t r a", "1 t r a\0")
  expect parsed(known + bad + "\n" + known) fails LineError { line: 301, .. }
}

test "a damaged trace is refused at its first bad line, or else read whole" (
  seed: u64,
  any_byte: u8,
) {
  var rng = random.new(seed)
  var text = concat([untidy_text(3, edit rng), "\n\n"])
  for _ in 0..=rng.below(2) {
    at = rng.below(text.size - 1)
    byte = [any_byte, 0, '\n', '\r', ' ', '#', '-', '9', 0xb0, '[', ']', '.'][rng.below(12)]
    if rng.below(2) == 0 { text[at] = byte } else { text.insert(at, byte) }
  }

  declared = numbered_record(3)
  (found, mistake) = outcome((edit builder) => builder.add_lines(text))
  expect mistake?.line == plain_trace.first_mistake(declared, text)
  if mistake is none {
    expect found == plain_trace.lines(declared, text.utf8_lossy())
  }
}

test "a comment can't hide lines that end in CR alone" {
  expect parsed("# a note\r1 t r a\r2 t r a\r") fails LineError {
    line: 1,
    message: "a line has to end in LF or CR LF",
  }
}

// Compares what's read with what the plain reader finds, whether that's visits or a mistake.
fn check_addresses(declared: Record, case: AddressCase, text: [u8], limits: SegmentLimits) {
  expected = plain_trace.addressed(declared, case.start, case.count, text)
  var builder = Builder(declared, case.array, limits)
  builder.add_lines(text) catch e {
    expect e.line == expected.mistake
    return
  }

  found = Trace(declared, builder.finish())
  expect expected.mistake is none
  expect lines_of(declared, found, found.segments) == expected.visits
  expect found.unused == Unused { outside: expected.outside, in_padding: expected.in_padding }
  expect found.thread_names == Set.of(expected.visits.map(visit => visit.thread)).keys()
  expect found.instance_count == (expected.visits.map(visit => visit.instance).max() else -1) + 1
}

test "addresses become the plain reader's visits, byte for byte" (seed: u64) {
  var rng = random.new(seed)
  declared = random_case(edit rng).declared
  case = random_addresses(declared, edit rng)
  expect plain_trace.addressed(declared, case.start, case.count, case.text).mistake is none
  check_addresses(declared, case, case.text, random_limits(edit rng))
}

test "damaged addresses are refused at their first bad line, or else read whole" (
  seed: u64,
  any_byte: u8,
) {
  var rng = random.new(seed)
  declared = record_of("char a; int b[2];")
  case = random_addresses(declared, edit rng)
  var text = concat([case.text, "\n\n"])
  at = rng.below(text.size - 1)
  byte = [any_byte, 0, '\n', '\r', ' ', '#', '=', '-', '+', '0', 'x', ',', 0xb0][rng.below(13)]
  if rng.below(2) == 0 { text[at] = byte } else { text.insert(at, byte) }
  check_addresses(declared, case, text, SegmentLimits {})
}

test "only a trace of addresses has comments that begin with == or --PID--" {
  expect parsed(each("==7== Lackey", "--7-- WARNING")) fails LineError { line: 1, .. }
}
