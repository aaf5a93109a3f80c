import random
import system { FakeDisk }
import ./address_reader { Unused }
import ./helpers { lines_of, numbered_record, random_addresses, record_of, untidy_text }
import ./plain_trace { Line }

with Fs, Disk, FileInfo, FileControl = FakeDisk.new()

fn read_text(text: Str, range_bytes: Int) -> (List<Line>, List<Text>) {
  declared = numbered_record(5)
  io.save("trace", text)
  traced = read(declared, none, "trace", range_bytes)
  (lines_of(declared, traced, traced.segments), traced.thread_names)
}

test "wherever a file is cut into ranges, it gives the plain reader's lines" (seed: u64) {
  var rng = random.new(seed)
  text = untidy_text(5, edit rng) + ["", "7 last r f0"][rng.below(2)]
  expected = plain_trace.lines(numbered_record(5), text)
  range_bytes = 4 + text.size / (1 + rng.below(12))
  expect read_text(["", byte_order_mark][rng.below(2)] + text, range_bytes)
    == (expected, Set.of(expected.map(line => line.thread)).keys())
}

test "the same holds for addresses, and each unused line is counted once" (seed: u64) {
  var rng = random.new(seed)
  declared = record_of("char a; long b[2]; short c;")
  case = random_addresses(declared, edit rng)
  text = case.text + ["", "last M {case.start.hex(1)},1", "L 0,1"][rng.below(3)]
  expected = plain_trace.addressed(declared, case.start, case.count, text)
  io.save("trace", text)
  traced = read(declared, case.array, "trace", 4 + text.size / (1 + rng.below(12)))
  expect lines_of(declared, traced, traced.segments) == expected.visits
  expect traced.unused == Unused { outside: expected.outside, in_padding: expected.in_padding }
}

test "a line can span several ranges, and several reads" {
  text = "1 a r f0\n2 b w{" f1".repeat(30_000)}\n\n3 a r f2\r\n"
  expect read_text(text, each(10_000, 1 << 20)).0 == plain_trace.lines(numbered_record(5), text)
}

test "the first mistake is reported, with its line in the whole file" {
  text = "1 t r f0\n\n# note\n2 t r f1\r\n3 t r f9\n4 t r f0\nx\n"
  expect read_text(text, each(4..50)) fails LineError {
    line: 5,
    message: "the record has no field f9",
  }
}

test "only the file's first line may have a byte-order mark, and only a line feed takes a CR" {
  expect read_text("1 t r f0\n{byte_order_mark}1 t r f0\n", each(4..20)) fails LineError {
    line: 2,
    ..,
  }

  expect read_text("1 t r f0\n\r", each(4..20)) fails LineError { line: 2, .. }
}

test "a failing disk gives an error or the whole trace, and never a part of it" {
  declared = numbered_record(5)
  text = List.filled_by(40, n => "{n} t{n % 3} r f{n % 5}\n").join("")
  range_bytes = each(100, 1000)
  io.save("trace", text)
  simulate(() => {
    traced = read(declared, none, "trace", range_bytes) catch io.Error(_) { return }
    expect lines_of(declared, traced, traced.segments) == plain_trace.lines(declared, text)
  })
}

test "a file that's cut short while it's read isn't taken for the whole trace" {
  io.save("trace", "1 t r f0\n".repeat(20))
  file = io.open("trace")
  Disk.size.answer_next(:ok(each(181, 900)))
  expect read_ranges(numbered_record(5), none, file, each(10, 45, 100)) fails io.Error { .. }
}
