// Reads a tracer's line, `[THREAD] L|S|M|I ADDRESS,SIZE`, as Valgrind's Lackey writes it.

const max_address_digits = 16
const max_size = 65_536
const decimal_digits = ascii_set("0123456789")

pub table Kind | reads: Bool | writes: Bool {
  load         | true        | false
  store        | false       | true
  modify       | true        | true
  instruction  | false       | false
}

table kind_of(letter: [u8]) -> Kind? {
  "L"  => :load
  "S"  => :store
  "M"  => :modify
  "I"  => :instruction
  else => none
}

pub data AddressLine { thread: Str, kind: Kind, address: u64, size: u32 }

pub table Mistake | message: Str {
  bad_words       | "expected [THREAD] L|S|M|I ADDRESS,SIZE"
  not_utf8        | "the line isn't UTF-8"
  bad_address     | "expected an address of 1 to 16 hexadecimal digits"
  bad_size        | "expected a size from 1 to 65536"
}

// Valgrind begins its own messages with `==`, and its warnings with `--PID--`. Takes a line without
// its indent.
pub inline fn is_message(line: [u8]) -> Bool {
  rest = line.strip_prefix("--") else return line.starts_with("==")
  pid_size = rest.skip(0, decimal_digits)
  pid_size > 0 and rest[pid_size..].starts_with("--")
}

// Takes a line that isn't a comment, without its indent.
pub inline fn parse_line(line: [u8]) -> AddressLine {
  var words = line.words()
  (some(first), some(second), third, none) =
    (words.next(), words.next(), words.next(), words.next()) else fail Mistake.bad_words
  if line[0].is_space() { fail Mistake.bad_words }

  thread: Str = if third is none { "main" } else { first.utf8() else fail Mistake.not_utf8 }
  kind = kind_of(if third is none { first } else { second }) else fail Mistake.bad_words
  (before, some(after)) = (third else second).cut(',') else fail Mistake.bad_words
  address = parse_address(before) else fail Mistake.bad_address
  size = after.parse_digits(10) else fail Mistake.bad_size
  if not (1 <= size <= max_size) { fail Mistake.bad_size }
  AddressLine { thread, kind, address, size: u32(size) }
}

pub fn parse_address(text: [u8]) -> u64? {
  digits = text.strip_prefix("0x") else text
  if digits.size > max_address_digits { return none }
  digits.parse_digits_u64(16)
}
