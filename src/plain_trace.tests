// A plain reader and sampler, which keep a whole trace in one list and go through it line by line.
// They call none of the program's code. Apart from first_mistake, they take only valid traces.
import random
import ./division { Division }
import ./record { Record }

// For each of its fields, it has the bytes that are touched, counted from the field's start.
pub data Line {
  instance: Int,
  thread: Text,
  is_write: Bool,
  fields: List<Int>,
  bytes: List<List<Int>>,
}

pub fn lines(declared: Record, text: Str) -> List<Line> {
  text.lines().filter_map(line => {
    words = line.words().list()
    if words.is_empty() or words[0].starts_with("#") { return none }
    accesses = words[3..].map(word => access(declared, word) else panic("the trace is valid"))
    Line {
      instance: words[0].to_int() else panic("the trace is valid"),
      thread: words[1],
      is_write: words[2] == "w",
      fields: accesses.map(each => each.0),
      bytes: accesses.map(each => each.1),
    }
  })
}

// Returns the field that a word names, and which of its bytes. The only pieces that it knows are
// the items of a plain array.
fn access(declared: Record, word: [u8]) -> (Int, List<Int>)? {
  (name, subscript) = word.cut('[')
  id = try declared.fields.find_where(field => field.name.bytes == name)
  field = declared.fields[id]
  all = List.filled_by(field.shape.size, byte => Int(byte))
  digits = try (subscript else return (id, all)).strip_suffix("]")
  count = try (try field.declaration.cut('[').1).trim_suffix("]").to_int()
  item = try digits.to_int()
  if not digits.all(byte => byte.is_digit()) or item >= count { return none }
  (id, all.filter(byte => byte * count / all.size == item))
}

// Takes lines that each end in LF, and returns the number of the first that README.md doesn't
// allow.
pub fn first_mistake(declared: Record, text: [u8]) -> Int? {
  all = text.split('\n').list()
  all
    .find_where(line => not is_valid(declared, line.strip_suffix("\r") else line))
    .map(at => at + 1)
}

fn is_valid(declared: Record, line: [u8]) -> Bool {
  pieces =
    line.split_where(byte => byte == ' ' or byte == '\t').filter(piece => not piece.is_empty())
  first = pieces.first() else return true
  if first[0] == '#' { return not line.trim_end().has('\r') }
  words = line.words().list()
  line.utf8() is not none
    and first.all(byte => byte.is_digit())
    and (first.to_int() is some(instance) and instance < 1 << 32)
    and words.size >= 4
    and (words[2] == "r" or words[2] == "w")
    and words[3..].all(word => access(declared, word) is not none)
}

pub fn sample(all: [Line], window_count: Int, window_size: Int) -> List<Line> {
  if all.size <= window_count * window_size { return copy all }
  var rng = random.new(0), covered = Set<Int>(), kept = List<Line>(), keep_until = 0
  stretch = all.size / window_count
  starts = List.filled_by(window_count, k => k * stretch + rng.below(stretch - window_size + 1))
  for start in starts {
    for line in all[start..start + window_size] { covered.extend(line.fields) }
  }

  for at, line in all {
    if starts.has(at) { keep_until = max(keep_until, at + window_size) }
    if line.fields.any(id => not covered.has(id)) { keep_until = max(keep_until, at + 64) }
    covered.extend(line.fields)
    if at < keep_until { kept.push(line) }
  }

  kept
}

// Returns whether a division has only rare parts behind indexes, and no rivals in one part.
pub fn is_allowed(declared: Record, text: Str, divided: Division) -> Bool {
  all = lines(declared, text)
  instances = Set.of(all.map(line => line.instance))
  divided.parts.all(part => {
    uses = all.filter(line => part.fields.any(id => line.fields.has(id)))
    touching = Set.of(uses.map(line => line.instance))
    (part.storage is :direct or 0 < 4 * touching.size <= instances.size)
      and part.fields.all(a => part.fields.all(b => {
        (of_a, of_b) = (writers_of(all, a), writers_of(all, b))
        tied_to(declared, a).has(b) or of_a.has_all(of_b) or of_b.has_all(of_a)
      }))
  })
}

fn writers_of(all: [Line], id: Int) -> Set<Text> {
  Set.of(all.filter(line => line.is_write and line.fields.has(id)).map(line => line.thread))
}

fn tied_to(declared: Record, id: Size) -> Set<Size> {
  var tied = Set.of([id])
  for _ in declared.pins {
    for pin in declared.pins {
      if pin.any(other => tied.has(other)) { tied.extend(pin) }
    }
  }

  tied
}
