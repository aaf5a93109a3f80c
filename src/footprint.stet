// Describes a division by just what its replay depends on, so that the search can tell when it has
// already replayed one like it. Many moves change only padding, or fields that are never touched.
import ./cache { Geometry }
import ./division { Division }
import ./layout { Column, Layout }
import ./record { FieldId }
import ./trace { Trace }

// The first and last blocks that a member covers in its row. A block is the most bytes that share a
// line in every row. If it's touched in pieces, which block each is in depends on its exact offset.
data Cover { first: Int, last: Int, offset: Int? }

// All that matters about one array, apart from where it starts. It lists only touched fields.
pub data Footprint {
  stride: Int,
  is_indexed: Bool,
  fields: List<(FieldId, Cover)>,
  indexes: List<(List<FieldId>, Cover)>,  // those that it holds, by the fields behind them
}

// The sets that an array starts in, and its index's own array if it has one.
pub data FirstSets { set: Int, index_set: Int? }

pub data TouchedPart { part: Size, footprint: Footprint, start: FirstSets }

// Leaves out the parts that are never touched. `has_pieces` goes by field.
pub fn touched_parts(
  traced: Trace,
  has_pieces: [Bool],
  geometry: Geometry,
  divided: Division,
  placed: Layout,
) -> List<TouchedPart> {
  hosted = layout.hosted_parts(divided.parts, placed.homes)
  touched =
    divided.parts.map(part => part.fields.filter(id => traced.usage[id].accesses() > 0).sorted())
  var found = List<TouchedPart>()
  for at, part in divided.parts {
    guests = hosted[at].filter(guest => not touched[guest].is_empty())
    if touched[at].is_empty() and guests.is_empty() { continue }

    first = placed.columns[part.fields[0]]
    block = first.block_bytes(geometry.line_bytes)
    footprint = Footprint {
      stride: first.stride,
      is_indexed: part.storage is not :direct,
      fields: touched[at].map(
        id => (id, cover(placed.columns[id], first.start, block, has_pieces[id]))
      ),
      indexes: guests.map(
        guest => (touched[guest], cover(index_of(placed, guest), first.start, block))
      ),
    }

    index_set: Int? = if part.storage is :index_array {
      set_of(index_of(placed, at), geometry)
    } else {
      none
    }

    found.push(TouchedPart {
      part: at,
      footprint,
      start: FirstSets { set: set_of(first, geometry), index_set },
    })
  }

  found
}

fn cover(column: Column, base: Int, block: Int, has_pieces: Bool = false) -> Cover {
  offset = column.start - base
  (first, last) = (offset / block, (offset + column.size - 1) / block)
  Cover { first, last, offset: if has_pieces and first < last { offset } else { none } }
}

fn index_of(placed: Layout, part: Size) -> Column {
  placed.indexes.get(part) else panic("the part is behind an index")
}

fn set_of(column: Column, geometry: Geometry) -> Int {
  column.start / geometry.line_bytes % geometry.sets
}
