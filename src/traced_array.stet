// Where the traced program kept its records, which turns an address into instances and fields.
import ./pieces { Piece }
import ./record { ByteCount, FieldId, Record }

// An instance has to fit in an index.
pub type RecordCount = Int where 1 <= it <= 1 << 32

// Bytes of the record, counted from its start. `to` is the one after the last.
pub data Window { from: u32, to: u32 }

pub data Visit { instance: u32, window: Window }

pub data Access { field: FieldId, piece: Piece }

pub type TracedArray { start: u64, count: RecordCount, stride: ByteCount, fields: List<Window> }

// Returns none if the array would pass the last address.
pub fn TracedArray.of(declared: Record, start: u64, count: RecordCount) -> TracedArray? {
  packing = record.pack(declared.fields.map(field => field.shape))
  if i128(start) + i128(count) * packing.size > i128(u64.max_value()) + 1 { return none }
  fields = List.filled_by(declared.fields.size, id => {
    offset = packing.offsets[id]
    Window { from: u32(offset), to: u32(offset + declared.fields[id].shape.size) }
  })

  TracedArray { start, count, stride: ByteCount(packing.size), fields }
}

// Returns whether any of these bytes is in the array, even in its padding.
pub inline fn TracedArray.overlaps(self, address: u64, size: u32) -> Bool {
  (from, to) = @clip(address, size)
  from < to
}

// Returns the bytes that are in the array, counted from its start.
inline fn TracedArray.clip(self, address: u64, size: u32) -> (Int, Int) {
  offset = i128(address) - i128(@start)
  end = i128(@count * @stride)
  (Int(offset.clamp(0, end)), Int((offset + size).clamp(0, end)))
}

// Sets `visits` to one for each instance that has a field among these bytes, in order.
pub fn TracedArray.find_visits(self, address: u64, size: u32, edit visits: List<Visit>) {
  visits.clear()
  (from, to) = @clip(address, size)
  if from >= to { return }
  for instance in from / @stride..(to - 1) / @stride + 1 {
    base = instance * @stride
    window = Window { from: u32(max(from - base, 0)), to: u32(min(to - base, @stride)) }
    if @fields.get(@first_field_in(window)) is some(field) and field.from < window.to {
      visits.push(Visit { instance: u32(instance), window })
    }
  }
}

// Returns one access to each field that the window overlaps, in order.
pub fn TracedArray.accesses_in(self, window: Window) -> List<Access> {
  require window.from < window.to

  var accesses = List<Access>()
  for id in @first_field_in(window)..@fields.size {
    field = @fields[id]
    if field.from >= window.to { break }
    (from, to) = (max(field.from, window.from), min(field.to, window.to))
    accesses.push(Access { field: id, piece: Piece { offset: from - field.from, size: to - from } })
  }

  accesses
}

// Skips the fields that end before the window begins.
inline fn TracedArray.first_field_in(self, window: Window) -> Size {
  @fields.partition_point(field => field.to <= window.from)
}
