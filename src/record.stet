// The record that's being divided, and how C lays out a struct on a 64-bit processor.

// With this limit, the arrays of any division of 2^32 instances fit in 64-bit addresses.
pub const max_bytes = 1 << 26

pub type ByteCount = Int where 1 <= it <= max_bytes
pub data Shape { size: ByteCount, align: ByteCount }

// A field's position in the record's declaration.
pub type FieldId = Size

// The declaration is the field's C source, as in `char name[64]`.
pub data Field { name: Text, declaration: Text, shape: Shape }

// Each pin lists fields that have to stay in one part. Pins may overlap.
pub data Record { name: Text, fields: List<Field>, pins: List<List<FieldId>> }

pub data Packing { offsets: List<Int>, size: Int, align: ByteCount }

// Places the members in order, each at a multiple of its alignment. The size includes the padding
// that keeps the next item of an array aligned.
pub fn pack(members: [Shape]) -> Packing {
  var offsets = List<Int>(), end = 0, align: ByteCount = 1
  for member in members {
    offset = end.round_up(member.align)
    offsets.push(offset)
    end = offset + member.size
    align = max(align, member.align)
  }

  Packing { offsets, size: end.round_up(align), align }
}

pub fn Record.size(self) -> Int { pack(@fields.map(field => field.shape)).size }

pub fn Record.ids_by_name(self) -> Map<Text, FieldId> {
  var ids = Map<Text, FieldId>()
  for id, field in @fields { ids[field.name] = id }
  ids
}

// Returns, for each field, the first field that a chain of pins ties it to, which may be itself.
pub fn Record.pin_leaders(self) -> List<FieldId> {
  claim result.size == @fields.size

  var leaders = List.filled_by(@fields.size, id => Size(id))
  for pin in @pins {
    joined = Set.of(pin.map(id => leaders[id]))
    first = joined.keys().min() else continue
    for edit leader in leaders {
      if joined.has(leader) { leader = first }
    }
  }

  leaders
}
