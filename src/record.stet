// The record that's being divided, and how C lays out a struct on a 64-bit processor.
part proofs/record

// With this limit, the arrays of any division of 2^32 instances fit in 64-bit addresses.
pub const max_bytes = 1 << 26

pub type ByteCount = Int where 1 <= it <= max_bytes
pub data Shape { size: ByteCount, align: ByteCount } where align.is_power_of_two()

// A field's position in the record's declaration.
pub type FieldId = Size

// A position in the record's list of structs.
pub type StructId = Size

pub data Field {
  name: Text,
  declaration: Text,  // its C source, as in `char name[64]`
  shape: Shape,
  counts: List<ByteCount> = [],  // if it's an array, the items in each dimension
  struct_id: StructId? = none,   // if it's a struct or an array of them, and not a pointer
}

// A field of one of the header's structs.
pub data Member { field: Field, offset: Int }

pub data Record {
  name: Text,
  fields: List<Field>,
  pins: List<List<FieldId>> = [],  // each has fields that have to stay in one part, and may overlap
  other_tags: Set<Text> = Set(),  // those in the header that a printed struct mustn't take
  structs: List<Map<Text, Member>> = [],  // the header's, each with its members by name
}
  where fields.size > 0 and every pin in pins {
    every id in pin { id < fields.size }
  }

pub data Packing { offsets: List<Int>, size: Int, align: ByteCount }

// Places the members in order, each at a multiple of its alignment. The size includes the padding
// that keeps the next item of an array aligned.
pub fn pack(members: [Shape]) -> Packing {
  claim are_packed(members, result.offsets)
  claim result.size % result.align == 0
  claim end_before(members, result.offsets, members.size)
    <= result.size
    < end_before(members, result.offsets, members.size) + result.align
  claim result.align == (members.map(member => member.align).max() else 1)

  // No member overlaps another, or the next item of an array.
  claim every k, member in members {
    0 <= result.offsets[k]
      and result.offsets[k] + member.size <= result.size
      and every j in 0..k { result.offsets[j] + members[j].size <= result.offsets[k] }
  }

  var offsets = List<Int>(), end = 0, align: ByteCount = 1
  for done, member in members {
    invariant are_packed(members[..done], offsets) and end == end_before(members, offsets, done)
    invariant end >= 0

    offset = end.round_up(member.align)
    offsets.push(offset)
    end = offset + member.size
    align = max(align, member.align)
  }

  Packing { offsets, size: end.round_up(align), align }
}

// Each member is at the first multiple of its alignment that's past the one before it.
spec fn are_packed(members: [Shape], offsets: [Int]) -> Bool {
  offsets.size == members.size and every k, member in members {
    end = end_before(members, offsets, k)
    offsets[k] % member.align == 0 and end <= offsets[k] < end + member.align
  }
}

spec fn end_before(members: [Shape], offsets: [Int], k: Int) -> Int {
  if 0 < k <= min(members.size, offsets.size) { offsets[k - 1] + members[k - 1].size } else { 0 }
}

pub fn Record.size(self) -> Int { pack(@fields.map(field => field.shape)).size }

pub fn Record.ids_by_name(self) -> Map<Text, FieldId> {
  var ids = Map<Text, FieldId>()
  for id, field in @fields { ids[field.name] = id }
  ids
}

// Two fields are tied if no part could have just one of them without splitting a pin.
pub spec fn are_tied(pins: [List<FieldId>], a: FieldId, b: FieldId) -> Bool {
  every group: List<FieldId> {
    if splits_no_pin(group, pins) { group.has(a) == group.has(b) }
  }
}

spec fn splits_no_pin(group: [FieldId], pins: [List<FieldId>]) -> Bool {
  every pin in pins {
    every a in pin {
      every b in pin { group.has(a) == group.has(b) }
    }
  }
}

// Two fields have the same leader exactly when they're tied.
pub spec fn are_leaders(leaders: [FieldId], declared: Record) -> Bool {
  leaders.size == declared.fields.size and every a in 0..leaders.size {
    every b in 0..leaders.size { (leaders[a] == leaders[b]) == are_tied(declared.pins, a, b) }
  }
}

// Returns, for each field, the first field that a chain of pins ties it to, which may be itself.
pub fn Record.pin_leaders(self) -> List<FieldId> {
  claim are_leaders(result, self)

  var leaders = List.filled_by(@fields.size, id => Size(id))
  for done, pin in @pins {
    invariant leaders.size == @fields.size
    invariant every id, leader in leaders { are_tied(@pins, id, leader) }
    invariant share_leaders(@pins[..done], leaders)

    joined = Set.of(pin.map(id => leaders[id]))
    first = joined.keys().min() else continue
    spec before = leaders
    prove every id in pin { joined.has(before[id]) }
    prove every leader in joined {
      any id in pin { before[id] == leader }
    }

    prove every a in pin {
      every b in pin { are_tied(@pins, a, b) }
    }

    prove every leader in joined { are_tied(@pins, leader, first) }
    for at, edit leader in leaders {
      invariant leaders.size == before.size
      invariant every id in 0..before.size {
        leaders[id] == if id < at and joined.has(before[id]) { first } else { before[id] }
      }

      if joined.has(leader) { leader = first }
    }
  }

  prove every a in 0..leaders.size {
    every b in 0..leaders.size {
      if leaders[a] != leaders[b] { not are_tied(@pins, a, b) }
    }
  } by {
    can_be_parted(@pins, leaders, a, b)
  }

  leaders
}
