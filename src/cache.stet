// The cache model. Each thread has its own set-associative cache, which evicts the line that was
// least recently used. A write removes the line from every other thread's cache.
import ./cache_rules { Touch, after_use, dropped, fetches_of, held, invalidations_of }
import ./segment { ThreadId }
import ./sets { Sets }

part proofs/cache

pub const max_bytes = 1 << 30

pub type Extent = Int where 1 <= it <= max_bytes

// The cache that's modeled unless the user names another.
pub const default_cache_bytes = 32 << 10
pub const default_ways = 8
pub const default_line_bytes = 64

pub data Geometry { sets: Extent, ways: Extent, line_bytes: Extent }
  where sets.is_power_of_two() and line_bytes.is_power_of_two()

// Returns none unless the line's size and the number of sets are both powers of two.
pub fn Geometry.of(bytes: Extent, ways: Extent, line_bytes: Extent) -> Geometry? {
  sets = try Extent.of(bytes / (ways * line_bytes))
  if sets * ways * line_bytes != bytes { return none }
  if not sets.is_power_of_two() or not line_bytes.is_power_of_two() { return none }
  Geometry { sets, ways, line_bytes }
}

pub fn Geometry.lines(self) -> Int { @sets * @ways }

pub const no_line = -1

// The cached lines that have one hash. If thread t holds any, bit t % 64 of `suspects` is set. A
// bit may stay set after its lines have gone, which only costs a needless search.
data Bucket { copies: Int = 0, suspects: u64 = 0 }

pub type Caches {
  contents: Contents,
  pub readonly touches: ProofOnly<List<Touch>> = proof_only([]),  // all of them so far
  pub readonly fetches: Int = 0,
  pub readonly invalidations: Int = 0,
}
  claim @contents.follow(@touches)
  claim @fetches == fetches_of(@touches, @geometry())
  claim @invalidations == invalidations_of(@touches, @geometry(), @thread_count())

pub spec fn Caches.geometry(self) -> Geometry { @contents.geometry }

pub inline fn Caches.thread_count(self) -> Size { @contents.thread_count }

pub spec fn Caches.is_like(self, other: Caches) -> Bool {
  @geometry() == other.geometry() and @thread_count() == other.thread_count()
}

type Contents {
  geometry: Geometry,
  thread_count: Size,
  // By set, then thread. The threads' copies of a set are side by side, since a write may search
  // them all.
  stored: Sets,
  // By hash. These spare a write from searching every other cache, so one thread needs none.
  buckets: List<Bucket>,
}

pub fn Caches.new(geometry: Geometry, thread_count: Size) -> Caches {
  claim result.touches == []
    and result.geometry() == geometry
    and result.thread_count() == thread_count

  capacity = geometry.lines() * thread_count
  hash_count = if thread_count > 1 { 2 << capacity.bit_width() } else { 0 }
  stored = Sets(geometry.sets * thread_count, geometry.ways)
  contents = Contents {
    geometry,
    thread_count,
    stored,
    buckets: List.filled(hash_count, Bucket {}),
  }

  proof starts_empty(contents)
  Caches { contents }
}

// A line is an address divided by the size of a line.
pub inline fn Caches.touch(edit self, thread: ThreadId, line: Int, is_write: Bool) {
  proved require thread < @thread_count(), line >= 0
  claim @touches == old @touches + [Touch { thread, line, is_write }]
  claim @is_like(old self)

  spec before = @contents
  is_fetch = @contents.load(thread, line)
  spec loaded = @contents
  proof load_follows_rules(@touches, Touch { thread, line, is_write }, before, loaded)
  if is_write { @invalidations += @contents.invalidate_others(thread, line) }
  proof touch_follows_rules(@touches, Touch { thread, line, is_write }, before, loaded, @contents)
  @fetches += Int(is_fetch)
  @touches = proof_only(@touches + [Touch { thread, line, is_write }])
}

// Returns whether the line had to be fetched.
inline fn Contents.load(edit self, thread: ThreadId, line: Int) -> Bool {
  proved require @can_touch(thread, line)
  claim @has_loaded(old self, thread, line)
  claim result == not (old self).has(thread, line)

  proof set_fits(self, thread, line % @geometry.sets)
  evicted = @stored.move_to_front(@set_for(thread, line), line)
  if evicted != line { @record_fetch(thread, line, evicted) }
  proof load_keeps_rules(old self, self, thread, line, evicted)
  evicted != line
}

inline fn Contents.record_fetch(edit self, thread: ThreadId, line: Int, evicted: Int) {
  proved require @thread_count == 1 or @buckets.size > 0
  claim identical(@stored, old @stored) and @is_shaped_like(old self)
  claim if @thread_count == 1 {
    @buckets == old @buckets
  } else {
    has_recorded(@buckets, old @buckets, thread, line, evicted)
  }

  if @thread_count == 1 { return }
  if evicted != no_line { @buckets[@hash(evicted)].copies -= 1 }
  edit bucket = @buckets[@hash(line)]

  bucket.suspects = suspect_bit(thread) | (if bucket.copies == 0 { 0 } else { bucket.suspects })
  bucket.copies += 1
}

inline fn suspect_bit(thread: ThreadId) -> u64 { u64(1) << (thread % 64) }

// Takes a line that the writer has. Returns how many copies it removed.
inline fn Contents.invalidate_others(edit self, writer: ThreadId, line: Int) -> Int {
  proved require @can_touch(writer, line), @has(writer, line), @others_have_once(writer, line)
  claim @has_invalidated(old self, writer, line) and result == (old self).sharers(writer, line)

  if @thread_count > 1 and @buckets[@hash(line)].copies > 1 {
    return @search_suspects(writer, line)
  }

  proof only_copy(self, writer, line)
  prove every t in 0..@thread_count { t == writer or not @has(t, line) }
  0
}

fn Contents.search_suspects(edit self, writer: ThreadId, line: Int) -> Int {
  proved require @can_touch(writer, line), @has(writer, line), @others_have_once(writer, line)
  proved require @thread_count > 1
  claim @has_invalidated(old self, writer, line) and result == (old self).sharers(writer, line)

  hash = @hash(line)
  var suspects = @buckets[hash].suspects, removed = 0
  while suspects != 0 {
    invariant removed + @sharers(writer, line) == (old self).sharers(writer, line)

    var thread = suspects.trailing_zeros()
    while thread < @thread_count {
      invariant thread >= 0 and thread % 64 == suspects.trailing_zeros()
      invariant @is_invalidating(old self, writer, line)
      invariant every t in 0..@thread_count {
        t == writer
          or not @has(t, line)
          or (is_suspect(suspects, t) and (t >= thread or t % 64 != thread % 64))
      }

      if thread != writer {
        spec before = self
        removed += Int(@remove_copy(thread, line, hash))
        proof removal_goes_on(old self, before, self, writer, thread, line)
      }

      thread += 64
    }

    prove every t in 0..@thread_count {
      if t != writer and @has(t, line) { is_suspect(suspects & (suspects - 1), t) }
    } by {
      lowest_suspect(suspects, t)
    }

    suspects &= suspects - 1
  }

  prove every t in 0..@thread_count { t == writer or not @has(t, line) }
  spec searched = self
  if @buckets[hash].copies == 1 { @buckets[hash].suspects = suspect_bit(writer) }
  proof forgetting_keeps_rules(searched, self, writer, line)
  removed
}

// Returns whether the thread had the line.
inline fn Contents.remove_copy(edit self, thread: ThreadId, line: Int, hash: Int) -> Bool {
  proved require @can_touch(thread, line), @thread_count > 1, hash == hash_of(line, @buckets.size)
  claim @has_removed(old self, thread, line)
  claim result == (old self).has(thread, line)

  proof set_fits(self, thread, line % @geometry.sets)
  had_it = @stored.remove(@set_for(thread, line), line)
  if had_it { @buckets[hash].copies -= 1 }
  proof removal_keeps_rules(old self, self, thread, line)
  had_it
}

inline fn Contents.set_for(self, thread: ThreadId, line: Int) -> Int {
  (line & (@geometry.sets - 1)) * @thread_count + thread
}

// The factor is 2^64 over the golden ratio.
inline fn Contents.hash(self, line: Int) -> Int {
  claim result == hash_of(line, @buckets.size)

  Int((u64(line) *% 0x9e37_79b9_7f4a_7c15).mul_high(u64(@buckets.size)))
}
