// Vectors of eight u32s. In a `simd fn`, each of these is an instruction or two.

pub type Vector = [u32; 8]

pub inline fn load(items: [u32], at: Int) -> Vector {
  require 0 <= at <= items.size - 8
  claim every k in 0..8 { result[k] == items[at + k] }

  var vector = [u32(0); 8]
  for k in 0..8 { vector[k] = items[at + k] }
  vector
}

pub inline fn store(edit items: [u32], at: Int, vector: Vector) {
  require 0 <= at <= items.size - 8
  claim every k, item in items {
    item == if at <= k < at + 8 { vector[k - at] } else { (old items)[k] }
  }

  for k in 0..8 { items[at + k] = vector[k] }
}

// A lane is all ones where the two are equal, and otherwise zero.
pub inline fn compare(a: Vector, b: Vector) -> Vector {
  claim every k in 0..8 {
    result[k] == if a[k] == b[k] { u32.max_value() } else { 0 }
  }

  var same = [u32(0); 8]
  for k in 0..8 {
    same[k] = if a[k] == b[k] { u32.max_value() } else { 0 }
  }

  same
}

// Bit k is the top bit of lane k.
pub inline fn bits_of(vector: Vector) -> u32 {
  claim result == top_bits(vector)

  var bits: u32 = 0
  for k in 0..8 {
    bits |= if i32.wrap(vector[k]) < 0 { u32(1) << k } else { 0 }
  }

  bits & 0xff
}

pub spec fn top_bits(vector: Vector) -> Int {
  top_bit(vector[0])
    + 2 * top_bit(vector[1])
    + 4 * top_bit(vector[2])
    + 8 * top_bit(vector[3])
    + 16 * top_bit(vector[4])
    + 32 * top_bit(vector[5])
    + 64 * top_bit(vector[6])
    + 128 * top_bit(vector[7])
}

pub spec fn top_bit(lane: u32) -> Int {
  if lane >= 1 << 31 { 1 } else { 0 }
}

// Lane k comes from lane `order[k]`.
pub inline fn permute(vector: Vector, order: Vector) -> Vector {
  claim every k in 0..8 { order[k] >= 8 or result[k] == vector[order[k]] }

  var moved = [u32(0); 8]
  for k in 0..8 { moved[k] = vector[order[k] & 7] }
  moved
}

// Stores the lanes whose bits aren't in `dropped`, and returns how many they are. It writes all
// eight items, so that nothing branches.
pub inline fn pack(vector: Vector, dropped: u32, edit items: [u32], at: Int) -> Size {
  require dropped <= 0xff, 0 <= at <= items.size - 8
  claim result <= 8 and items[..at + result] == (old items)[..at] + kept(vector, dropped, 8)

  store(edit items, at, permute(vector, packings.orders[dropped]))
  packings.sizes[dropped]
}

// What's left of the first `count` lanes.
pub spec fn kept(vector: Vector, dropped: Int, count: Int) -> [u32] {
  kept_lanes(dropped, count).map(lane => vector.get(lane) else 0)
}

pub spec fn kept_lanes(dropped: Int, count: Int) -> [Int] {
  claim result.size <= max(count, 0) and every lane in result { 0 <= lane < count }

  if count <= 0 { return [] }
  kept_lanes(dropped, count - 1) + if is_dropped(dropped, count - 1) { [] } else { [count - 1] }
}

pub spec fn is_dropped(dropped: Int, lane: Int) -> Bool {
  0 <= dropped < 256 and 0 <= lane < 8 and dropped & (1 << lane) != 0
}

pub proof fn top_bits_are_lanes(vector: Vector) {
  claim every k in 0..8 { is_dropped(top_bits(vector), k) == (top_bit(vector[k]) == 1) }
}

// By the mask of the lanes that are dropped, the other lanes and how many they are.
type Packings { orders: [Vector; 256], sizes: [Size; 256] }
  claim every dropped in 0..256 {
    lists(@orders[dropped], @sizes[dropped], kept_lanes(dropped, 8))
  }

spec fn lists(order: Vector, size: Int, lanes: [Int]) -> Bool {
  size == lanes.size <= 8 and every k, lane in lanes { order[k] == lane }
}

const packings: Packings = list_packings()

fn list_packings() -> Packings {
  var orders = [[u32(0); 8]; 256], sizes = [Size(0); 256]
  for dropped in 0..256 {
    var order = [u32(0); 8], size: Size = 0
    for lane in 0..8 {
      invariant lists(order, size, kept_lanes(dropped, lane))

      if dropped & (1 << lane) != 0 { continue }
      order[size] = u32(lane)
      size += 1
    }

    (orders[dropped], sizes[dropped]) = (order, size)
  }

  Packings { orders, sizes }
}
