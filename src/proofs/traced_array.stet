// Why a tracer's bytes are replayed in the right instances and fields, and no others are.
part of traced_array

// They go, in order, to just those instances below `end` that have a field among the bytes. Each
// has all of the bytes that are in its record.
spec fn TracedArray.are_visits(self, visits: [Visit], address: Int, size: Int, end: Int) -> Bool {
  (every at, visit in visits {
    base = @start + visit.instance * @stride
    visit.instance < end
      and @is_touched(visit.instance, address, size)
      and base + visit.range.from == max(base, address)
      and base + visit.range.to == min(base + @stride, address + size)
      and every earlier in 0..at { visits[earlier].instance < visit.instance }
  })
    and every instance in 0..end {
      if @is_touched(instance, address, size) {
        any visit in visits { visit.instance == instance }
      }
    }
}

spec fn TracedArray.is_touched(self, instance: Int, address: Int, size: Int) -> Bool {
  base = @start + instance * @stride
  any field in @fields {
    max(base + field.from, address) < min(base + field.to, address + size)
  }
}

// They go, in order, to just those fields below `end` that the range overlaps. Each has just the
// bytes that are in both.
spec fn TracedArray.are_accesses(self, accesses: [Access], range: ByteRange, end: Int) -> Bool {
  (every at, access in accesses {
    access.field < end
      and @fields.get(access.field) is some(field)
      and field.from + access.piece.offset == max(field.from, range.from)
      and field.from + access.piece.offset + access.piece.size == min(field.to, range.to)
      and every earlier in 0..at { accesses[earlier].field < access.field }
  })
    and every id, field in @fields {
      if id < end and field.from < range.to and range.from < field.to {
        any access in accesses { access.field == id }
      }
    }
}

// A check on those two rules. Take any byte of any field of any instance. The visits and their
// accesses replay it exactly when the tracer saw its address touched.
pub proof fn replays_just_the_traced_bytes(
  array: TracedArray,
  address: u64,
  size: u32,
  visits: [Visit],
  accesses: [List<Access>],
  instance: u32,
  id: FieldId,
  byte: Int,
) {
  require array.are_visits(visits, address, size, array.count), accesses.size == visits.size
  require every at, visit in visits {
    array.are_accesses(accesses[at], visit.range, array.fields.size)
  }

  require instance < array.count, id < array.fields.size
  require 0 <= byte < array.fields[id].to - array.fields[id].from
  claim (address
      <= array.start + instance * array.stride + array.fields[id].from + byte
      < address + size)
    == any at, visit in visits {
      visit.instance == instance and any access in accesses[at] {
        access.field == id and access.piece.offset <= byte < access.piece.offset + access.piece.size
      }
    }
}
