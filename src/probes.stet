// Describes an action by up to eight of the bytes that it touches, in order, with at least one in
// each of its lines. A vector can then work out all of a step's lines at once.
import ./layout { Column, Layout }
import ./routines { Addresses, Routine, Routines }
import ./rows { Row }
import ./segment { Action }
import ./vector_cache { is_mark, mark }

// Lane k is at starts[k] + instance * strides[k], and spare lanes repeat the last. An action that
// needs more lanes, or that touches an indexed part, isn't regular, and goes by its routine. This
// takes 128 bytes, so no row straddles two of the processor's own lines.
pub data Probes {
  starts: Row = [0; 8],
  strides: Row = [0; 8],
  marks: Row = [0; 8],
  is_regular: Bool = false,
  routine: Routine = Routine { first_span: 0, end_span: 0, thread: 0 },
}

pub spec fn Probes.is_by_one_of(self, thread_count: Int) -> Bool {
  if @is_regular {
    every k in 0..8 { is_mark(@marks[k], thread_count) }
  } else {
    @routine.thread < thread_count
  }
}

// A field's first and last bytes, and the lanes that it takes.
pub data FieldProbes { first: u32, last: u32, stride: u32, lanes: u32 }

const too_many_lanes = 9

// Returns them by field. The layout's addresses have to fit in 32 bits.
pub fn of_fields(placed: Layout, line_bytes: Int, only: Addresses) -> List<FieldProbes> {
  List.filled_by(placed.columns.size, id => {
    column = placed.columns[id]
    if placed.indexes.has(placed.homes[id]) or column.size > line_bytes + 1 {
      return FieldProbes { first: 0, last: 0, stride: 0, lanes: too_many_lanes }
    }

    if not only.has(column) {
      return FieldProbes { first: 0, last: 0, stride: 0, lanes: 0 }
    }

    last = column.start + column.size - 1
    FieldProbes {
      first: u32(column.start),
      last: u32(last),
      stride: u32(column.stride),
      lanes: if column.start ^ last < column.block_bytes(line_bytes) { 1 } else { 2 },
    }
  })
}

// Takes the fields one by one, which is quick, and is enough for most actions. Returns whether it
// was.
pub inline fn Probes.fill_from_fields(edit self, action: Action, by_field: [FieldProbes]) -> Bool {
  claim if result {
    @routine == old @routine and every k in 0..8 { is_mark(@marks[k], action.thread + 1) }
  } else {
    self == old self
  }

  var starts = [u32(0); 8], strides = [u32(0); 8], count: u32 = 0
  for id in action.fields {
    field = by_field[id]
    if field.lanes == 0 { continue }
    if count + field.lanes > 8 { return false }
    for k in 0..8 {
      starts[k] = if u32(k) < count {
        starts[k]
      } else if u32(k) == count {
        field.first
      } else {
        field.last
      }

      strides[k] = if u32(k) < count { strides[k] } else { field.stride }
    }

    count += field.lanes
  }

  (@starts, @strides, @marks) = (starts, strides, [mark(action.thread, action.is_write); 8])
  @is_regular = count > 0
  true
}

// A span can cover many neighboring fields in a few lanes.
pub fn Probes.fill_from_spans(edit self, routine: Routine, compiled: Routines, line_bytes: Int) {
  proved require not @is_regular
  claim @is_by_one_of(routine.thread + 1)

  @routine = routine
  var count = 0
  for span in compiled.spans_of(routine) {
    if span.indexed_part is not none { return }
    Column { start, stride, size, .. } = span.column
    last = start + size - 1
    var address = start
    loop {
      invariant 0 <= count <= 8
        and (count == 0 or every k in 0..8 { is_mark(@marks[k], routine.thread + 1) })

      if count == 8 { return }
      @starts[count..].fill(u32(address))
      @strides[count..].fill(u32(stride))
      @marks[count..].fill(mark(routine.thread, span.is_write))
      count += 1
      if address ^ last < span.column.block_bytes(line_bytes) { break }
      address = min(address + line_bytes, last)
    }
  }

  @is_regular = count > 0
}
