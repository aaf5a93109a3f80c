import ./helpers { record_of }

// The record has 24 bytes, and its padding is bytes 1 to 7 and 19 to 23.
fn array_at(start: u64, count: RecordCount) -> TracedArray? {
  TracedArray.of(record_of("char a; long b; char c[3];"), start, count)
}

// Returns each access as (instance, field, offset, size).
fn touched(array: TracedArray?, address: u64, size: u32) -> List<(Int, Int, Int, Int)> {
  found = array else panic("the array fits")
  var visits = List<Visit>()
  found.find_visits(address, size, edit visits)
  expect visits.all(visit => not found.accesses_in(visit.range).is_empty())
  visits.flat_map(visit => found.accesses_in(visit.range).map(access => {
    (Int(visit.instance), Int(access.field), Int(access.piece.offset), Int(access.piece.size))
  }))
}

test "bytes become accesses to just the fields that they overlap, in order" {
  array = array_at(1000, 2)
  expect touched(array, 1010, 2) == [(0, 1, 2, 2)]
  expect touched(array, 1015, 18) == [(0, 1, 7, 1), (0, 2, 0, 3), (1, 0, 0, 1), (1, 1, 0, 1)]
  expect touched(array, 990, 11) == [(0, 0, 0, 1)]
  expect touched(array, 1042, 100) == [(1, 2, 2, 1)]
  expect touched(array, 1019, 6) == [(1, 0, 0, 1)]
}

test "padding is in the array, but has no access" {
  array = array_at(1000, 2) else panic("the array fits")
  (address, size, is_inside) =
    each((990, 10, false), (1001, 7, true), (1019, 5, true), (1047, 9, true), (1048, 9, false))
  expect touched(array, u64(address), u32(size)) == []
  expect array.overlaps(u64(address), u32(size)) == is_inside
}

test "an array may end at the last address, and nothing wraps around" {
  top = u64.max_value()
  expect array_at(top - 46, 2) is none
  expect touched(array_at(top - 47, 2), top - 5, 65_536) == [(1, 2, 2, 1)]
  expect touched(array_at(top - 47, 2), 0, 65_536) == []
  expect touched(array_at(0, 2), top, 65_536) == []
}

test "the largest array reaches the highest instance" {
  array = TracedArray.of(record_of("char a[67108864];"), 1, 1 << 32)
  expect touched(array, 1 << 58, 8) == [(4_294_967_295, 0, 67_108_863, 1)]
}
