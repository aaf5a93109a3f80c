// Finds the bytes that C gives a piece of a field, such as `sizes[3]` or `hops[2].rtt`.
import ./record { Field, FieldId, Record }

const selectors = ascii_set("[.")

// Consecutive bytes of a field, counted from its start. It may have all of them.
pub data Piece { offset: u32, size: u32 } where size > 0

pub fn whole(field: Field) -> Piece { Piece { offset: 0, size: u32(field.shape.size) } }

pub data PieceError { message: Text }

// Takes the record's fields by name, and the name of a field or of a piece of one.
pub fn find(declared: Record, ids: Map<Text, FieldId>, name: Str) -> (FieldId, Piece) {
  var at = end_of_word(name, 0)
  id = ids.get(name[..at]) else fail mistake("the record has no field {name}")
  field = declared.fields[id]

  // These describe the piece that `name[..at]` stands for.
  var offset = 0, size: Int = field.shape.size
  var counts = field.counts[..], struct_id = field.struct_id
  while at < name.size {
    (outer, rest) = (name[..at], name[at..])
    if rest.starts_with("[") {
      count = counts.first() else fail mistake("{outer} isn't an array")
      (digits, some(after)) = rest[1..].cut(']') else fail mistake("expected ] after {name}")
      subscript = digits.bytes.parse_digits_max(10, count - 1)
        else fail mistake("expected a subscript of {outer} from 0 to {count - 1}")
      size /= count
      offset += subscript * size
      counts = counts[1..]
      at = name.size - after.size
    } else if rest.starts_with(".") {
      if not counts.is_empty() { fail mistake("{outer} is an array, and needs a subscript") }
      members = declared.structs[struct_id else fail mistake("{outer} isn't a struct")]
      end = end_of_word(name, at + 1)
      member =
        members.get(name[at + 1..end]) else fail mistake("{outer} has no member {name[at..end]}")
      size = member.field.shape.size
      offset += member.offset
      counts = member.field.counts[..]
      struct_id = member.field.struct_id
      at = end
    } else {
      fail mistake("expected [ or . after {outer}, but found {rest}")
    }
  }

  (id, Piece { offset: u32(offset), size: u32(size) })
}

fn end_of_word(name: Str, start: Int) -> Int {
  start + (name[start..].find_in(selectors) else name.size - start)
}

fn mistake(message: Str) -> PieceError { PieceError { message } }
