// Vectors of eight u32s. In a `simd fn`, each of these is an instruction or two.

pub type Row = [u32; 8]

pub inline fn load(items: [u32], at: Int) -> Row {
  require 0 <= at <= items.size - 8
  claim every k in 0..8 { result[k] == items[at + k] }

  var row = [u32(0); 8]
  for k in 0..8 { row[k] = items[at + k] }
  row
}

pub inline fn store(edit items: [u32], at: Int, row: Row) {
  require 0 <= at <= items.size - 8
  claim every k, item in items {
    item == if at <= k < at + 8 { row[k - at] } else { (old items)[k] }
  }

  for k in 0..8 { items[at + k] = row[k] }
}

// A lane is all ones where the two are equal, and otherwise zero.
pub inline fn compare(a: Row, b: Row) -> Row {
  claim every k in 0..8 {
    result[k] == if a[k] == b[k] { u32.max_value() } else { 0 }
  }

  var same = [u32(0); 8]
  for k in 0..8 {
    same[k] = if a[k] == b[k] { u32.max_value() } else { 0 }
  }

  same
}

// Bit k is the top bit of lane k.
pub inline fn bits_of(row: Row) -> u32 {
  claim result == top_bits(row)

  var bits: u32 = 0
  for k in 0..8 {
    bits |= if i32.wrap(row[k]) < 0 { u32(1) << k } else { 0 }
  }

  bits & 0xff
}

pub spec fn top_bits(row: Row) -> Int {
  top_bit(row[0])
    + 2 * top_bit(row[1])
    + 4 * top_bit(row[2])
    + 8 * top_bit(row[3])
    + 16 * top_bit(row[4])
    + 32 * top_bit(row[5])
    + 64 * top_bit(row[6])
    + 128 * top_bit(row[7])
}

pub spec fn top_bit(lane: u32) -> Int {
  if lane >= 1 << 31 { 1 } else { 0 }
}

// Lane k comes from lane `order[k]`.
pub inline fn permute(row: Row, order: Row) -> Row {
  claim every k in 0..8 { order[k] >= 8 or result[k] == row[order[k]] }

  var moved = [u32(0); 8]
  for k in 0..8 { moved[k] = row[order[k] & 7] }
  moved
}

// Stores the lanes whose bits aren't in `dropped`, and returns how many they are. It writes all
// eight items, so that nothing branches.
pub inline fn pack(row: Row, dropped: u32, edit items: [u32], at: Int) -> Size {
  require dropped <= 0xff, 0 <= at <= items.size - 8
  claim result <= 8 and items[..at + result] == (old items)[..at] + kept(row, dropped, 8)

  store(edit items, at, permute(row, packings.orders[dropped]))
  packings.sizes[dropped]
}

// What's left of the first `count` lanes.
pub spec fn kept(row: Row, dropped: Int, count: Int) -> [u32] {
  kept_lanes(dropped, count).map(lane => row.get(lane) else 0)
}

pub spec fn kept_lanes(dropped: Int, count: Int) -> [Int] {
  claim result.size <= max(count, 0) and every lane in result { 0 <= lane < count }

  if count <= 0 { return [] }
  kept_lanes(dropped, count - 1) + if is_dropped(dropped, count - 1) { [] } else { [count - 1] }
}

pub spec fn is_dropped(dropped: Int, lane: Int) -> Bool {
  0 <= dropped < 256 and 0 <= lane < 8 and dropped & (1 << lane) != 0
}

pub proof fn top_bits_are_lanes(row: Row) {
  claim every k in 0..8 { is_dropped(top_bits(row), k) == (top_bit(row[k]) == 1) }
}

// By the mask of the lanes that are dropped, the other lanes and how many they are.
type Packings { orders: [Row; 256], sizes: [Size; 256] }
  claim every dropped in 0..256 {
    lists(@orders[dropped], @sizes[dropped], kept_lanes(dropped, 8))
  }

spec fn lists(order: Row, size: Int, lanes: [Int]) -> Bool {
  size == lanes.size <= 8 and every k, lane in lanes { order[k] == lane }
}

const packings: Packings = list_packings()

fn list_packings() -> Packings {
  var orders = [[u32(0); 8]; 256], sizes = [Size(0); 256]
  for dropped in 0..256 {
    var order = [u32(0); 8], size: Size = 0
    for lane in 0..8 {
      invariant lists(order, size, kept_lanes(dropped, lane))

      if dropped & (1 << lane) != 0 { continue }
      order[size] = u32(lane)
      size += 1
    }

    (orders[dropped], sizes[dropped]) = (order, size)
  }

  Packings { orders, sizes }
}
