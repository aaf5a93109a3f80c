// Vectors of eight u32s. In a `simd fn`, each of these is an instruction or two.

pub type Row = [u32; 8]

pub inline fn load(items: [u32], at: Int) -> Row {
  require 0 <= at <= items.size - 8

  var row = [u32(0); 8]
  for k in 0..8 { row[k] = items[at + k] }
  row
}

pub inline fn store(edit items: [u32], at: Int, row: Row) {
  require 0 <= at <= items.size - 8

  for k in 0..8 { items[at + k] = row[k] }
}

// A lane is all ones where the two are equal, and otherwise zero.
pub inline fn compare(a: Row, b: Row) -> Row {
  var same = [u32(0); 8]
  for k in 0..8 {
    same[k] = if a[k] == b[k] { u32.max_value() } else { 0 }
  }

  same
}

// Bit k is the top bit of lane k.
pub inline fn bits_of(row: Row) -> u32 {
  var bits: u32 = 0
  for k in 0..8 {
    bits |= if i32.wrap(row[k]) < 0 { u32(1) << k } else { 0 }
  }

  bits & 0xff
}

// Lane k comes from lane `order[k]`.
pub inline fn permute(row: Row, order: Row) -> Row {
  var moved = [u32(0); 8]
  for k in 0..8 { moved[k] = row[order[k] & 7] }
  moved
}

// Stores the lanes whose bits aren't in `dropped`, and returns how many they are. It writes all
// eight items, so that nothing branches.
pub inline fn pack(row: Row, dropped: u32, edit items: [u32], at: Int) -> Size {
  require dropped <= 0xff, 0 <= at <= items.size - 8

  store(edit items, at, permute(row, packings.orders[dropped]))
  packings.sizes[dropped]
}

// By the mask of the lanes that are dropped, the other lanes and how many they are.
data Packings { orders: [Row; 256], sizes: [Size; 256] }

const packings: Packings = list_packings()

fn list_packings() -> Packings {
  var orders = [[u32(0); 8]; 256], sizes = [Size(0); 256]
  for dropped in 0..256 {
    for lane in 0..8 {
      if dropped & (1 << lane) != 0 { continue }
      orders[dropped][sizes[dropped]] = u32(lane)
      sizes[dropped] += 1
    }
  }

  Packings { orders, sizes }
}
