// The cache model. Each thread has its own set-associative cache, which evicts the line that was
// least recently used. A write removes the line from every other thread's cache.
import ./segment { ThreadId }

pub const max_bytes = 1 << 30

pub type Extent = Int where 1 <= it <= max_bytes

pub data Geometry { sets: Extent, ways: Extent, line_bytes: Extent }
  where sets.is_power_of_two() and line_bytes.is_power_of_two()

// Returns none unless the line's size and the number of sets are both powers of two.
pub fn Geometry.of(bytes: Extent, ways: Extent, line_bytes: Extent) -> Geometry? {
  sets = try Extent.of(bytes / (ways * line_bytes))
  if sets * ways * line_bytes != bytes { return none }
  if not sets.is_power_of_two() or not line_bytes.is_power_of_two() { return none }
  Geometry { sets, ways, line_bytes }
}

pub fn Geometry.lines(self) -> Int { @sets * @ways }

const no_line = -1

// The cached lines that have one hash. If thread t holds any, bit t % 64 of `suspects` is set. A
// bit may stay set after its lines have gone, which only costs a needless search.
data Bucket { copies: Int = 0, suspects: u64 = 0 }

pub type Caches {
  pub readonly geometry: Geometry,
  thread_count: Size,
  // By set, then thread, then way, with the most recently used first. The threads' copies of a set
  // are side by side, since a write may search them all.
  lines: List<Int>,
  // By hash. These spare a write from searching every other cache, so one thread needs none.
  buckets: List<Bucket>,
  pub readonly fetches: Int = 0,
  pub readonly invalidations: Int = 0,
}

pub fn Caches.new(geometry: Geometry, thread_count: Size) -> Caches {
  capacity = geometry.lines() * thread_count
  hash_count = if thread_count > 1 { 2 << capacity.bit_width() } else { 0 }
  lines = List.filled(capacity, no_line)
  Caches { geometry, thread_count, lines, buckets: List.filled(hash_count, Bucket {}) }
}

// A line is an address divided by the size of a line.
pub inline fn Caches.touch(edit self, thread: ThreadId, line: Int, is_write: Bool) {
  first = @first_way(thread, line)
  if @lines[first] != line {
    evicted = move_to_front(edit @lines[first..first + @geometry.ways], line)
    if evicted != line { @record_fetch(thread, line, evicted) }
  }

  if is_write and @thread_count > 1 and @buckets[@hash(line)].copies > 1 {
    @invalidate_others(thread, line)
  }
}

inline fn Caches.record_fetch(edit self, thread: ThreadId, line: Int, evicted: Int) {
  @fetches += 1
  if @thread_count == 1 { return }
  if evicted != no_line { @buckets[@hash(evicted)].copies -= 1 }
  edit bucket = @buckets[@hash(line)]
  bucket.suspects = suspect_bit(thread) | (if bucket.copies == 0 { 0 } else { bucket.suspects })
  bucket.copies += 1
}

inline fn suspect_bit(thread: ThreadId) -> u64 { u64(1) << (thread % 64) }

// Returns the line itself if the set had it, and otherwise what fell off the end.
inline fn move_to_front(edit ways: [Int], line: Int) -> Int {
  var carried = line
  for edit way in ways {
    carried = replace(edit way, carried)
    if carried == line { break }
  }

  carried
}

fn Caches.invalidate_others(edit self, writer: ThreadId, line: Int) {
  hash = @hash(line)
  var suspects = @buckets[hash].suspects
  while suspects != 0 {
    for thread in suspects.trailing_zeros()..@thread_count by 64 {
      first = @first_way(thread, line)
      if thread != writer and remove(edit @lines[first..first + @geometry.ways], line) {
        @invalidations += 1
        @buckets[hash].copies -= 1
      }
    }

    suspects &= suspects - 1
  }

  if @buckets[hash].copies == 1 { @buckets[hash].suspects = suspect_bit(writer) }
}

// Returns whether the set had the line. The gap goes to the end, where the next fetch fills it.
inline fn remove(edit ways: [Int], line: Int) -> Bool {
  found = ways.find(line) else return false
  for way in found..ways.size - 1 { ways[way] = ways[way + 1] }
  ways[ways.size - 1] = no_line
  true
}

inline fn Caches.first_way(self, thread: ThreadId, line: Int) -> Int {
  ((line & (@geometry.sets - 1)) * @thread_count + thread) * @geometry.ways
}

// The factor is 2^64 over the golden ratio.
inline fn Caches.hash(self, line: Int) -> Int {
  Int((u64(line) *% 0x9e37_79b9_7f4a_7c15).mul_high(u64(@buckets.size)))
}
