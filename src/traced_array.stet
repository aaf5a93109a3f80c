// Where the traced program kept its records, which turns an address into instances and fields.
import ./pieces { Piece }
import ./record { ByteCount, FieldId, Record }

part proofs/traced_array

// An instance has to fit in an index.
pub type RecordCount = Int where 1 <= it <= 1 << 32

// Bytes of the record, counted from its start. `to` is the one after the last.
pub data ByteRange { from: u32, to: u32 }

pub data Visit { instance: u32, range: ByteRange }

pub data Access { field: FieldId, piece: Piece }

pub type TracedArray { start: u64, count: RecordCount, stride: ByteCount, fields: List<ByteRange> }
  claim every id, field in @fields {
    field.from < field.to <= @stride
      and every earlier in 0..id { @fields[earlier].to <= field.from }
  }

// Returns none if the array would pass the last address.
pub fn TracedArray.of(declared: Record, start: u64, count: RecordCount) -> TracedArray? {
  claim (result is none) == (start + count * declared.size() > 1 << 64)
  claim if result is some(array) {
    offsets = record.pack(declared.fields.map(field => field.shape)).offsets
    (array.start, array.count) == (start, count)
      and array.stride == declared.size()
      and array.fields.size == declared.fields.size
      and every id, field in array.fields {
        field.from == offsets[id] and field.to == offsets[id] + declared.fields[id].shape.size
      }
  }

  packing = record.pack(declared.fields.map(field => field.shape))
  if i128(start) + i128(count) * packing.size > i128(u64.max_value()) + 1 { return none }
  fields = List.filled_by(declared.fields.size, id => {
    offset = packing.offsets[id]
    ByteRange { from: u32(offset), to: u32(offset + declared.fields[id].shape.size) }
  })

  TracedArray { start, count, stride: ByteCount(packing.size), fields }
}

// Returns whether any of these bytes is in the array, even in its padding.
pub inline fn TracedArray.overlaps(self, address: u64, size: u32) -> Bool {
  claim result == (max(address, @start) < min(address + size, @start + @count * @stride))

  (from, to) = @clip(address, size)
  from < to
}

// Returns the bytes that are in the array, counted from its start.
inline fn TracedArray.clip(self, address: u64, size: u32) -> (Int, Int) {
  offset = i128(address) - i128(@start)
  end = i128(@count * @stride)
  (Int(offset.clamp(0, end)), Int((offset + size).clamp(0, end)))
}

// Sets `visits` to one for each instance that has a field among these bytes, in order.
pub fn TracedArray.find_visits(self, address: u64, size: u32, edit visits: List<Visit>) {
  claim @are_visits(visits, address, size, @count)

  visits.clear()
  (from, to) = @clip(address, size)
  if from >= to { return }
  for instance in from / @stride..(to - 1) / @stride + 1 {
    invariant @are_visits(visits, address, size, instance)

    base = instance * @stride
    range = ByteRange { from: u32(max(from - base, 0)), to: u32(min(to - base, @stride)) }
    if @fields.get(@first_field_in(range)) is some(field) and field.from < range.to {
      visits.push(Visit { instance: u32(instance), range })
    }
  }
}

// Returns one access to each field that the range overlaps, in order.
pub fn TracedArray.accesses_in(self, range: ByteRange) -> List<Access> {
  require range.from < range.to
  claim @are_accesses(result, range, @fields.size)

  var accesses = List<Access>()
  for id in @first_field_in(range)..@fields.size {
    field = @fields[id]
    if field.from >= range.to { break }
    (from, to) = (max(field.from, range.from), min(field.to, range.to))
    accesses.push(Access { field: id, piece: Piece { offset: from - field.from, size: to - from } })
  }

  accesses
}

// Skips the fields that end before the range begins.
inline fn TracedArray.first_field_in(self, range: ByteRange) -> Size {
  claim result <= @fields.size
    and every id, field in @fields { (id < result) == (field.to <= range.from) }

  @fields.partition_point(field => field.to <= range.from)
}
