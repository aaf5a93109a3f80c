// Where a division puts everything in memory. The arrays follow one another from address 0, in the
// order of their parts, and each starts on a new cache line. An index with an array of its own
// comes just before its part. An index that's beside a field comes after all the fields of that
// part.
import bitset { BitSet }
import ./division { Division, Part, are_homes, is_sound }
import ./pieces { Piece }
import ./record { FieldId, Record, Shape }
import ./trace { Trace }

part proofs/layout

pub const index_shape = Shape { size: 4, align: 4 }

// One member of an array's rows. In row n, it's at start + n * stride.
pub data Column { start: Int, stride: Int, size: Int, row_count: Int }

pub spec fn Column.address(self, row: Int) -> Int { @start + row * @stride }

// Just these bytes of the member, in each row.
pub inline fn Column.narrowed_to(self, piece: Piece) -> Column {
  require Int(piece.offset) + piece.size <= @size

  Column { ..self, start: @start + piece.offset, size: piece.size }
}

// No byte of one, in any row, is a byte of the other.
pub spec fn are_apart(a: Column, b: Column) -> Bool {
  opaque

  every r in 0..a.row_count {
    every s in 0..b.row_count {
      a.address(r) + a.size <= b.address(s) or b.address(s) + b.size <= a.address(r)
    }
  }
}

// All of its rows are between the two addresses, and none overlaps the next.
pub spec fn Column.lies_within(self, from: Int, to: Int) -> Bool {
  @row_count == 0
    or (@row_count > 0
      and 0 < @size <= @stride
      and from <= @start
      and @address(@row_count - 1) + @size <= to)
}

// Two bytes of a row that are in one aligned block of this size share a line, in every row.
pub inline fn Column.block_bytes(self, line_bytes: Int) -> Int {
  min(@stride & -@stride, line_bytes)
}

// Which instances have a row in an indexed part. The rows are in the order of their instances.
pub type Rows { present: List<u64>, before: List<Int>, pub readonly count: Int }

pub fn Rows.new(traced: Trace, fields: [FieldId]) -> Rows {
  var slots = BitSet.new(), before = List<Int>(), count = 0
  for id in fields { slots.add_all(traced.usage[id].instance_slots) }
  for word in slots.key() {
    before.push(count)
    count += word.count_ones()
  }

  Rows { present: copy slots.key(), before, count }
}

// Takes the slot of an instance that has a row.
pub inline fn Rows.row_of(self, slot: Size) -> Int {
  claim result == @row(slot)

  lower_bits = (u64(1) << (slot % 64)) - 1
  @before[slot / 64] + (@present[slot / 64] & lower_bits).count_ones()
}

// The same for claims, which need an answer for every slot.
pub spec fn Rows.row(self, slot: Int) -> Int {
  if not (0 <= slot < 64 * min(@before.size, @present.size)) { return 0 }
  @before[slot / 64] + (@present[slot / 64] & ((u64(1) << (slot % 64)) - 1)).count_ones()
}

pub data Array { stride: Int, row_count: Int }

pub type Layout {
  pub readonly homes: List<Size>,           // by field, the position of its part
  pub readonly columns: List<Column>,       // by field
  pub readonly arrays: List<Array>,         // by part
  pub readonly rows: List<Rows>,            // by part, and empty for a direct one
  pub readonly indexes: Map<Size, Column>,  // by indexed part
  pub readonly instance_count: Size,        // the rows of a direct part, or of an index
  pub readonly bytes: Int,                  // in all the arrays, without the gaps between them
  pub readonly end: Int,                    // the address after the last array
}
  claim @end >= 0 and all_end_by(@columns, @indexes, @end)
  claim none_overlap(@columns, @indexes)

pub spec fn all_end_by(columns: [Column], indexes: Map<Size, Column>, end: Int) -> Bool {
  (every column in columns { column.lies_within(0, end) })
    and every _, index in indexes { index.lies_within(0, end) }
}

// No two fields, no two indexes, and no field and index share a byte.
spec fn none_overlap(columns: [Column], indexes: Map<Size, Column>) -> Bool {
  (every a, one in columns {
    every b, other in columns { a == b or are_apart(one, other) }
  })
    and (every a, one in indexes {
      every b, other in indexes { a == b or are_apart(one, other) }
    })
    and every column in columns {
      every _, index in indexes { are_apart(column, index) }
    }
}

// All that a replay needs of a layout.
pub spec fn Layout.is_complete(self) -> Bool {
  @homes.size == @columns.size
    and (every _, index in @indexes { index.size > 0 and @has_all_rows(index) })
    and every id, column in @columns {
      column.size > 0
        and @homes[id] < @arrays.size
        and column.stride == @arrays[@homes[id]].stride
        and (@indexes.has(@homes[id]) or @has_all_rows(column))
    }
}

// The column is inside the layout's memory, for every instance.
pub spec fn Layout.has_all_rows(self, column: Column) -> Bool {
  @instance_count == 0
    or (column.start >= 0
      and column.stride >= 0
      and column.address(@instance_count - 1) + column.size <= @end)
}

// Returns, for each part, the parts whose indexes it holds.
pub fn hosted_parts(parts: [Part], homes: [Size]) -> List<List<Size>> {
  claim result.size == parts.size and lists_guests(result, parts, homes, parts.size)

  var hosted = List.filled(parts.size, List<Size>())
  for at, part in parts {
    if part.storage is :index_beside(host) { hosted[homes[host]].push(at) }
  }

  hosted
}

// The division has to be free of flaws.
pub fn Layout.new(declared: Record, traced: Trace, divided: Division, line_bytes: Int) -> Layout {
  require line_bytes.is_power_of_two()
  claim has_row_counts(result.arrays, result.rows, divided.parts, traced.instance_count)
  claim if is_sound(divided, declared) {
    are_homes(divided.parts, result.homes)
      and has_fields(result.columns, result.homes, result.arrays, declared)
      and has_indexes(result.indexes, result.homes, divided.parts, divided.parts.size, traced)
      and parts_share_no_line(result.columns, result.homes, line_bytes)
      and are_structs(result.columns, divided.parts, declared)
  }

  claim result.instance_count == traced.instance_count
  claim if is_sound(divided, declared) { result.is_complete() }

  spec sound = is_sound(divided, declared)
  homes = divided.homes(declared.fields.size)
  hosted = hosted_parts(divided.parts, homes)
  proof if sound { hosts_are_direct(divided.parts, homes, hosted) }
  var columns = List.filled(homes.size, Column { start: 0, stride: 0, size: 0, row_count: 0 })
  var arrays = List<Array>(), rows = List<Rows>(), indexes = Map<Size, Column>()
  var memory = Memory { line_bytes }
  for at, part in divided.parts {
    // The arrays so far keep the type's claims.
    invariant all_end_by(columns, indexes, memory.end) and none_overlap(columns, indexes)
    invariant has_row_counts(arrays, rows, divided.parts[..at], traced.instance_count)
    invariant if sound { has_fields(columns, homes, arrays, declared) }
    invariant if sound { has_indexes(indexes, homes, divided.parts, at, traced) }
    invariant if sound { parts_share_no_line(columns, homes, line_bytes) }
    invariant if sound { are_structs(columns, divided.parts[..at], declared) }

    if part.storage is :index_array {
      spec start = memory.end
      own = memory.add_array([index_shape], traced.instance_count)

      // Each new array starts past all the others, which is why nothing overlaps.
      proof new_array_is_clear(columns, indexes, start, own, memory.end)
      assign(edit columns, edit indexes, [], [at], own, proof_only(memory.end))
    }

    is_direct = part.storage is :direct
    rows.push(if is_direct { Rows(traced, []) } else { Rows(traced, part.fields) })
    row_count: Int = if is_direct { traced.instance_count } else { rows[at].count }
    shapes = part.fields.map(id => declared.fields[id].shape) + hosted[at].map(_ => index_shape)
    spec start = memory.end
    members = memory.add_array(shapes, row_count)
    proof new_array_is_clear(columns, indexes, start, members, memory.end)
    assign(edit columns, edit indexes, part.fields, hosted[at], members, proof_only(memory.end))
    proof if sound {
      division.each_field_has_one_place(divided.parts, declared.fields.size)

      // No field is listed twice, so each still has the member that it was given.
      prove every k, id in part.fields { columns[id] == members[k] }
      prove is_struct(columns, part.fields, declared)
    }

    arrays.push(Array { stride: members[0].stride, row_count })
  }

  Layout {
    homes,
    columns,
    arrays,
    rows,
    indexes,
    instance_count: traced.instance_count,
    bytes: memory.used,
    end: memory.end,
  }
}

// A direct part has a row for every instance, and any other has just its own rows.
pub spec fn has_row_counts(
  arrays: [Array],
  rows: [Rows],
  parts: [Part],
  instance_count: Int,
) -> Bool {
  arrays.size == parts.size and rows.size == parts.size and every at, part in parts {
    arrays[at].row_count == if part.storage is :direct { instance_count } else { rows[at].count }
  }
}

// Each field of these arrays has all of its bytes in each of their rows.
pub spec fn has_fields(
  columns: [Column],
  homes: [Size],
  arrays: [Array],
  declared: Record,
) -> Bool {
  columns.size == declared.fields.size
    and homes.size == columns.size
    and every id, column in columns {
      if homes[id] < arrays.size {
        column.size == declared.fields[id].shape.size
          and column.stride == arrays[homes[id]].stride
          and column.row_count == arrays[homes[id]].row_count
      } else {
        column.row_count == 0
      }
    }
}

spec fn are_structs(columns: [Column], parts: [Part], declared: Record) -> Bool {
  every part in parts { is_struct(columns, part.fields, declared) }
}

// The fields lie in each row in this order, as C would place them.
spec fn is_struct(columns: [Column], fields: [FieldId], declared: Record) -> Bool {
  (every id in fields { id < columns.size and id < declared.fields.size })
    and every k, id in fields {
      k == 0
        or comes_next(
          columns[fields[0]],
          columns[fields[k - 1]],
          columns[id],
          declared.fields[id].shape.align,
        )
    }
}

// A member is at the first offset in its row that's aligned, and past the one before it.
spec fn comes_next(first: Column, before: Column, member: Column, align: Int) -> Bool {
  end = before.start + before.size
  align > 0 and (member.start - first.start) % align == 0 and end <= member.start < end + align
}

// Once the arrays of this many parts are placed, they have just the indexes that they should, each
// with four bytes for every instance.
pub spec fn has_indexes(
  indexes: Map<Size, Column>,
  homes: [Size],
  parts: [Part],
  placed: Int,
  traced: Trace,
) -> Bool {
  (every at, part in parts {
    indexes.has(at) == match part.storage {
      :direct => false
      :index_array => at < placed
      :index_beside(host) => host < homes.size and homes[host] < placed
    }
  }) and every _, index in indexes { index.size == 4 and index.row_count == traced.instance_count }
}

// Fields of different parts are never in one cache line, which is what keeps threads apart.
spec fn parts_share_no_line(columns: [Column], homes: [Size], line_bytes: Int) -> Bool {
  line_bytes > 0 and homes.size == columns.size and every a, earlier in columns {
    every b, later in columns {
      if homes[a] < homes[b] and later.row_count != 0 {
        earlier.lies_within(0, line_start(later.start, line_bytes))
      }
    }
  }
}

spec fn line_start(address: Int, line_bytes: Int) -> Int {
  if line_bytes > 0 { address / line_bytes * line_bytes } else { address }
}

// Gives an array's members to the fields, and then to the indexes of the guests.
fn assign(
  edit columns: [Column],
  edit indexes: Map<Size, Column>,
  fields: [FieldId],
  guests: [Size],
  members: [Column],
  end: ProofOnly<Int>,
) {
  proved require members.size == fields.size + guests.size
  proved require can_take(columns, indexes, members, 0, end)
  claim can_take(columns, indexes, members, members.size, end)
  claim has_given_fields(columns, old columns, fields, members)
  claim has_given_indexes(indexes, old indexes, guests, members[fields.size..])

  for k, id in fields {
    invariant can_take(columns, indexes, members, k, end)

    columns[id] = members[k]
  }

  for k, guest in guests {
    invariant can_take(columns, indexes, members, fields.size + k, end)

    indexes[guest] = members[fields.size + k]
  }
}

type Memory { line_bytes: Int, end: Int = 0, used: Int = 0 }

fn Memory.add_array(edit self, members: [Shape], row_count: Int) -> List<Column> {
  require @line_bytes.is_power_of_two(), row_count >= 0, @end >= 0
  claim @line_bytes == old @line_bytes and @end >= old @end
  claim result.size == members.size
  claim every k, column in result {
    column.size == members[k].size
      and column.row_count == row_count
      and column.stride == result[0].stride
      and column.lies_within(next_multiple(old @end, @line_bytes), @end)
  }

  claim every k in 1..result.size {
    comes_next(result[0], result[k - 1], result[k], members[k].align)
  }

  claim every column in result {
    column.row_count == 0 or line_start(column.start, @line_bytes) >= old @end
  }

  claim every k, a in result {
    every j in 0..k { are_apart(result[j], a) }
  }

  packing = record.pack(members)
  base = @end.round_up(max(@line_bytes, packing.align))
  prove packing.align.is_power_of_two()
  proof starts_a_line(@end, @line_bytes, packing.align)
  @end = base + packing.size * row_count
  @used += packing.size * row_count
  columns = List.filled_by(members.size, k => {
    Column {
      start: base + packing.offsets[k],
      stride: packing.size,
      size: members[k].size,
      row_count,
    }
  })

  prove every k, a in columns {
    every j in 0..k { are_apart(columns[j], a) }
  } by {
    neighbors_are_apart(columns[j], a)
  }

  columns
}
