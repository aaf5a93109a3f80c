// A plain reader and sampler, which keep a whole trace in one list and go through it line by line.
// They call none of the program's code. Apart from first_mistake, they take only valid traces.
import random
import ./division { Division }
import ./record { Record }

// For each of its fields, it has the bytes that are touched, counted from the field's start.
pub data Line {
  instance: Int,
  thread: Text,
  is_write: Bool,
  fields: List<Int>,
  bytes: List<List<Int>>,
}

pub fn lines(declared: Record, text: Str) -> List<Line> {
  text.lines().filter_map(line => {
    words = line.words().list()
    if words.is_empty() or words[0].starts_with("#") { return none }
    accesses = words[3..].map(word => access(declared, word) else panic("the trace is valid"))
    Line {
      instance: words[0].to_int() else panic("the trace is valid"),
      thread: words[1],
      is_write: words[2] == "w",
      fields: accesses.map(each => each.0),
      bytes: accesses.map(each => each.1),
    }
  })
}

// Returns the field that a word names, and which of its bytes. The only pieces that it knows are
// the items of a plain array.
fn access(declared: Record, word: [u8]) -> (Int, List<Int>)? {
  (name, subscript) = word.cut('[')
  id = try declared.fields.find_where(field => field.name.bytes == name)
  field = declared.fields[id]
  all = List.filled_by(field.shape.size, byte => Int(byte))
  digits = try (subscript else return (id, all)).strip_suffix("]")
  count = try (try field.declaration.cut('[').1).trim_suffix("]").to_int()
  item = try digits.to_int()
  if not digits.all(byte => byte.is_digit()) or item >= count { return none }
  (id, all.filter(byte => byte * count / all.size == item))
}

// Takes lines that each end in LF, and returns the number of the first that README.md doesn't
// allow.
pub fn first_mistake(declared: Record, text: [u8]) -> Int? {
  all = text.split('\n').list()
  all
    .find_where(line => not is_valid(declared, line.strip_suffix("\r") else line))
    .map(at => at + 1)
}

fn is_valid(declared: Record, line: [u8]) -> Bool {
  tokens =
    line.split_where(byte => byte == ' ' or byte == '\t').filter(token => not token.is_empty())
  first = tokens.first() else return true
  if first[0] == '#' { return not line.trim_end().has('\r') }
  words = line.words().list()
  line.utf8() is not none
    and first.all(byte => byte.is_digit())
    and (first.to_int() is some(instance) and instance < 1 << 32)
    and words.size >= 4
    and (words[2] == "r" or words[2] == "w")
    and words[3..].all(word => access(declared, word) is not none)
}

pub fn sample(all: [Line], window_count: Int, window_size: Int) -> List<Line> {
  if all.size <= window_count * window_size { return copy all }
  var rng = random.new(0), covered = Set<Int>(), kept = List<Line>(), keep_until = 0
  stretch = all.size / window_count
  starts = List.filled_by(window_count, k => k * stretch + rng.below(stretch - window_size + 1))
  for start in starts {
    for line in all[start..start + window_size] { covered.extend(line.fields) }
  }

  for at, line in all {
    if starts.has(at) { keep_until = max(keep_until, at + window_size) }
    if line.fields.any(id => not covered.has(id)) { keep_until = max(keep_until, at + 64) }
    covered.extend(line.fields)
    if at < keep_until { kept.push(line) }
  }

  kept
}

// Returns whether a division has only rare parts behind indexes, and no rivals in one part.
pub fn is_allowed(declared: Record, text: Str, divided: Division) -> Bool {
  all = lines(declared, text)
  instances = Set.of(all.map(line => line.instance))
  divided.parts.all(part => {
    uses = all.filter(line => part.fields.any(id => line.fields.has(id)))
    touching = Set.of(uses.map(line => line.instance))
    (part.storage is :direct or 0 < 4 * touching.size <= instances.size)
      and part.fields.all(a => part.fields.all(b => {
        (of_a, of_b) = (writers_of(all, a), writers_of(all, b))
        tied_to(declared, a).has(b) or of_a.has_all(of_b) or of_b.has_all(of_a)
      }))
  })
}

fn writers_of(all: [Line], id: Int) -> Set<Text> {
  Set.of(all.filter(line => line.is_write and line.fields.has(id)).map(line => line.thread))
}

fn tied_to(declared: Record, id: Size) -> Set<Size> {
  var tied = Set.of([id])
  for _ in declared.pins {
    for pin in declared.pins {
      if pin.any(other => tied.has(other)) { tied.extend(pin) }
    }
  }

  tied
}

// What a trace of addresses comes to. It stops at the first line that README.md doesn't allow.
pub data Addressed {
  visits: List<Line> = [],
  outside: Int = 0,
  in_padding: Int = 0,
  mistake: Int? = none,
}

// Reads a trace of an array at `start`, asking of each byte whose it is.
pub fn addressed(declared: Record, start: i128, count: Int, text: [u8]) -> Addressed {
  owners = owners_of_bytes(declared)
  var found = Addressed {}
  for at, ended in text.split('\n').list() {
    line = ended.strip_suffix("\r") else ended
    content = line[(line.find_where(byte => byte != ' ' and byte != '\t') else line.size)..]
    is_comment = content.starts_with("#") or content.starts_with("==") or is_warning(content)
    if content.is_empty() or (is_comment and not line.trim_end().has('\r')) { continue }
    if is_comment or content[0].is_space() { return Addressed { mistake: at + 1 } }
    (thread, kind, address, size) = address_line(content) else return Addressed { mistake: at + 1 }
    if kind == "I" { continue }

    var reads = List<Line>(), is_inside = false
    for k in 0..size {
      offset = address + k - start
      if not (0 <= offset < count * owners.size) { continue }
      is_inside = true
      instance = Int(offset) / owners.size
      (id, byte) = owners[Int(offset) % owners.size] else continue
      if reads.last()?.instance != instance {
        reads.push(Line { instance, thread, is_write: false, fields: [], bytes: [] })
      }

      edit visit = reads[reads.size - 1]
      visit.fields.push_unique(id)
      visit.bytes.grow_to(visit.fields.size, [])
      visit.bytes[visit.bytes.size - 1].push(byte)
    }

    if reads.is_empty() and is_inside { found.in_padding += 1 }
    if not is_inside { found.outside += 1 }
    if kind != "S" { found.visits.extend(reads) }
    if kind != "L" {
      found.visits.extend(reads.map(visit => Line { ..visit, is_write: true }))
    }
  }

  found
}

fn is_warning(line: [u8]) -> Bool {
  ["", "", pid, "", _, ..] = line.utf8_lossy().split('-').map(token => "{token}") else return false
  not pid.is_empty() and pid.bytes.all(byte => byte.is_digit())
}

// For each byte of the record, its field and which of that field's bytes it is, or none for
// padding.
fn owners_of_bytes(declared: Record) -> List<(Int, Int)?> {
  var owners = List<(Int, Int)?>()
  for id, field in declared.fields {
    while owners.size % field.shape.align != 0 { owners.push(none) }
    for byte in 0..field.shape.size { owners.push((id, byte)) }
  }

  while declared.fields.any(field => owners.size % field.shape.align != 0) { owners.push(none) }
  owners
}

// Returns a line's thread, kind, address and size.
fn address_line(line: [u8]) -> (Text, Text, i128, Int)? {
  var words = (try line.utf8()).words().map(word => "{word}")
  if words.size == 2 { words.insert(0, "main") }
  [thread, kind, numbers] = words else return none
  [address, size] = numbers.split(',').list() else return none
  digits = address.trim_prefix("0x").lower_ascii()
  if kind.size != 1 or not "LSMI".contains(kind) or not (1 <= digits.size <= 16) { return none }
  var value: i128 = 0
  for digit in digits.bytes { value = 16 * value + try "0123456789abcdef".find(digit) }
  bytes = try size.to_int()
  if not size[0].is_digit() or not (1 <= bytes <= 65_536) { return none }
  (thread, kind, value, bytes)
}
