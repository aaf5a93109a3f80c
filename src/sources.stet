// Finds the action that a source stands for. A source is all that follows a line's instance.

// A source up to this long is compared as one block. Any other is kept in a Map.
pub const key_bytes = 64

// A key is a source's bytes, each xored with a line feed, and then zeros. No source has a line
// feed, so different ones have different keys.
type Key = [u64; 8]

const line_feeds: u64 = 0x0a0a_0a0a_0a0a_0a0a

// A table can hold half as many actions as it has cells.
const cell_bits = 15
pub const max_actions = (1 << (cell_bits - 1)) - 1

pub type Sources {
  cells: Box<[u16; 1 << cell_bits]>,  // one more than an action's number, or 0, with linear probing
  keys: List<Key> = [],               // by action
  long_ids: Map<List<u8>, u32> = Map(),
}

pub fn Sources.new() -> Sources { Sources { cells: Box.of([u16(0); 1 << cell_bits]) } }

pub fn Sources.clear(edit self) {
  @cells.fill(0)
  @keys.clear()
  @long_ids.clear()
}

pub fn Sources.find(self, source: [u8]) -> u32? {
  if source.size > key_bytes { return @long_ids.get(source) }
  key = padded_key(source)
  var cell = home_cell(key)
  while @cells[cell] != 0 {
    id = u32(@cells[cell]) - 1
    if are_equal(@keys[id], key) { return id }
    cell = next_cell(cell)
  }

  none
}

// Where a source is in a text.
pub data Place { start: Size, size: Size }

pub const unknown: u32 = u32.max_value()

// Sets each id to what `find` would return for that place, or to `unknown`. A whole block is read
// at each place, so the text has to go on that far. Two short loops overlap their lookups better
// than one long one would.
pub simd fn Sources.find_all(self, text: [u8], places: [Place], edit ids: [u32]) {
  require ids.size == places.size

  for at, place in places { ids[at] = @cells[home_cell(key_at(text, place))] }

  for at, place in places {
    guess = Int(ids[at]) - 1
    if place.size <= key_bytes and guess >= 0 and are_equal(@keys[guess], key_at(text, place)) {
      ids[at] = u32(guess)
    } else {
      ids[at] = @find(text[place.start..place.start + place.size]) else unknown
    }
  }
}

inline fn key_at(text: [u8], place: Place) -> Key {
  key_of(text[place.start..place.start + key_bytes], min(place.size, key_bytes))
}

inline fn are_equal(a: Key, b: Key) -> Bool {
  var differences = [u64(0); 4], same: u32 = 0
  for k in 0..4 { differences[k] = (a[k] ^ b[k]) | (a[k + 4] ^ b[k + 4]) }
  for k in 0..4 {
    same |= if differences[k] == 0 { u32(1) << k } else { 0 }
  }

  same == 0b1111
}

// Actions are numbered in the order that they're added.
pub fn Sources.add(edit self, source: [u8]) {
  require @keys.size < max_actions

  if source.size > key_bytes {
    @long_ids[copy source] = u32(@keys.size)
    @keys.push([0; 8])
    return
  }

  key = padded_key(source)
  var cell = home_cell(key)
  while @cells[cell] != 0 { cell = next_cell(cell) }
  @keys.push(key)
  @cells[cell] = u16(@keys.size)
}

fn padded_key(source: [u8]) -> Key {
  require source.size <= key_bytes

  var block = [u8(0); key_bytes]
  block[..source.size].copy_from(source)
  key_of(block, source.size)
}

// By size, the bits of a block that belong to the source.
const kept_bits: [Key; key_bytes + 1] = list_kept_bits()

fn list_kept_bits() -> [Key; key_bytes + 1] {
  var all = [[u64(0); 8]; key_bytes + 1]
  for size in 0..=key_bytes {
    for at in 0..size { all[size][at / 8] |= u64(0xff) << (8 * (at % 8)) }
  }

  all
}

inline fn key_of(block: [u8], size: Int) -> Key {
  require block.size == key_bytes, 0 <= size <= key_bytes

  var key = [u64(0); 8]
  for k in 0..8 {
    key[k] = (block.load_le64(8 * k) ^ line_feeds) & kept_bits[size][k]
  }

  key
}

// Any random numbers would do.
const salts: Key = [
  0x9e37_79b9_7f4a_7c15, 0xbf58_476d_1ce4_e5b9, 0x94d0_49bb_1331_11eb, 0xd6e8_feb8_6659_fd93,
  0xa076_1d64_78bd_642f, 0xe703_7ed1_a0b4_28db, 0x8ebc_6af0_9c88_c6e3, 0x5899_65cc_7537_4cc3,
]

type Cell = Int where 0 <= it < 1 << cell_bits

// Multiplies each word's halves together, which vectors can do.
inline fn home_cell(key: Key) -> Cell {
  var hash: u64 = 0
  for k in 0..8 {
    salted = key[k] ^ salts[k]
    hash = hash +% (salted & 0xffff_ffff) * (salted >> 32)
  }

  Int((hash *% salts[0]) >> (64 - cell_bits))
}

inline fn next_cell(cell: Cell) -> Cell { (cell + 1) % (1 << cell_bits) }
