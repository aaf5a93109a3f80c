// The cache model. Each thread has its own set-associative cache, which evicts the line that was
// least recently used. A write removes the line from every other thread's cache.
import ./trace { ThreadId }

pub const max_bytes = 1 << 30

pub type Extent = Int where 1 <= it <= max_bytes

pub data Geometry { sets: Extent, ways: Extent, line_bytes: Extent }
  where sets.is_power_of_two() and line_bytes.is_power_of_two()

// Returns none unless the line's size and the number of sets are both powers of two.
pub fn Geometry.of(bytes: Extent, ways: Extent, line_bytes: Extent) -> Geometry? {
  sets = try Extent.of(bytes / (ways * line_bytes))
  if sets * ways * line_bytes != bytes { return none }
  if not sets.is_power_of_two() or not line_bytes.is_power_of_two() { return none }
  Geometry { sets, ways, line_bytes }
}

pub fn Geometry.lines(self) -> Int { @sets * @ways }

const no_line = -1

pub type Caches {
  pub readonly geometry: Geometry,
  thread_count: Size,
  // By set, then thread, then way, with the most recently used first. The threads' copies of a set
  // are side by side, since a write may search them all.
  lines: List<Int>,
  // How many cached lines have each hash. If a write finds only its own here, it needs no search.
  // One thread has nothing to search, so it leaves these alone.
  copies: List<Int>,
  pub readonly fetches: Int = 0,
  pub readonly invalidations: Int = 0,
}

pub fn Caches.new(geometry: Geometry, thread_count: Size) -> Caches {
  capacity = geometry.lines() * thread_count
  hash_count = if thread_count > 1 { 2 << capacity.bit_width() } else { 0 }
  lines = List.filled(capacity, no_line)
  Caches { geometry, thread_count, lines, copies: List.filled(hash_count, 0) }
}

// A line is an address divided by the size of a line.
pub inline fn Caches.touch(edit self, thread: ThreadId, line: Int, is_write: Bool) {
  first = @first_way(thread, line)
  evicted = move_to_front(edit @lines[first..first + @geometry.ways], line)
  if evicted != line { @fetches += 1 }
  if @thread_count == 1 { return }

  if evicted != line {
    @copies[@hash(line)] += 1
    if evicted != no_line { @copies[@hash(evicted)] -= 1 }
  }

  if is_write and @copies[@hash(line)] > 1 { @invalidate_others(thread, line) }
}

// Returns the line itself if the set had it, and otherwise what fell off the end.
inline fn move_to_front(edit ways: [Int], line: Int) -> Int {
  var carried = line
  for edit way in ways {
    carried = replace(edit way, carried)
    if carried == line { break }
  }

  carried
}

fn Caches.invalidate_others(edit self, writer: ThreadId, line: Int) {
  hash = @hash(line)
  for thread in 0..@thread_count {
    if thread == writer { continue }
    first = @first_way(thread, line)
    edit ways = @lines[first..first + @geometry.ways]
    found = ways.find(line) else continue
    for way in found..ways.size - 1 { ways[way] = ways[way + 1] }
    ways[ways.size - 1] = no_line
    @invalidations += 1
    @copies[hash] -= 1
    if @copies[hash] == 1 { return }
  }
}

inline fn Caches.first_way(self, thread: ThreadId, line: Int) -> Int {
  ((line & (@geometry.sets - 1)) * @thread_count + thread) * @geometry.ways
}

// The factor is 2^64 over the golden ratio.
inline fn Caches.hash(self, line: Int) -> Int {
  Int((u64(line) *% 0x9e37_79b9_7f4a_7c15).mul_high(u64(@copies.size)))
}
