// The cache model again, for the usual sizes. A set is one vector, so a read takes no branch.
//
// A touch is one u32. From the top, it has the line, the thread, a spare bit, and a bit for a
// write. So its low bits are the position of its set, in units of two lanes.
import ./cache { Geometry }
import ./cache_rules { Touch, after_use, dropped, fetches_of, held, invalidations_of }
import ./vectors { Vector, bits_of, compare, load, permute, store }
import ./segment { ThreadId }

part proofs/vector_cache

pub type Shift = Int where 0 <= it < 32

const write_bit: u32 = 1
const thread_shift = 2

// No line has these low bits.
pub const no_line = u32.max_value()

// A write searches every thread's set, in a loop that's unrolled for the next of these counts. With
// more threads, the other model's way of finding them is quicker.
const thread_counts = [1, 2, 4, 6, 9, 12, 16, 32]

pub type VectorCaches {
  pub readonly line_shift: Shift,  // where a touch has its line
  thread_count: Int,
  set_mask: u32,  // the bits of a touch that choose a set
  own_mask: u32,  // and with those, the bits that choose a thread
  // By set, then thread, then way, with the most recently used first.
  lines: List<u32>,
  // By the mask of the ways that have a line, where each way's next line comes from.
  promotions: Box<[Vector; 256]>,
  removals: Box<[Vector; 256]>,
  pub readonly geometry: Geometry,
  pub readonly real_threads: Size,
  pub readonly touches: ProofOnly<List<Touch>> = proof_only([]),  // all of them so far
  pub readonly fetches: Int = 0,
  pub readonly invalidations: Int = 0,
}
  claim @grid().is_valid() and @real_threads <= @thread_count
  claim @grid().has_masks(@set_mask, @own_mask)
    and are_promotions(@promotions, @geometry.ways)
    and are_removals(@removals)
  claim has_room(@line_shift, @real_threads, 0)
  claim @grid().follows(@lines, @touches)
  claim every touch in @touches { touch.thread < @real_threads }
  claim @fetches == fetches_of(@touches, @geometry)
  claim @invalidations == invalidations_of(@touches, @geometry, @real_threads)

// What a u32 stands for.
pub spec fn touch_of(word: u32, line_shift: Shift) -> Touch {
  Touch {
    line: word >> line_shift,
    thread: (word & ((u32(1) << line_shift) - 1)) >> thread_shift,
    is_write: word & write_bit != 0,
  }
}

// A u32 can name any of this many threads and lines.
pub spec fn has_room(line_shift: Shift, thread_count: Int, line_count: Int) -> Bool {
  line_shift >= thread_shift
    and thread_count <= 1 << (line_shift - thread_shift)
    and line_count <= 1 << (32 - line_shift)
}

// Returns none if the caches, or the `line_count` lines of memory, are too many for this model.
pub fn VectorCaches.of(geometry: Geometry, threads: Size, line_count: Int) -> VectorCaches? {
  claim if result is some(made) {
    made.touches == []
      and made.geometry == geometry
      and made.real_threads == threads
      and has_room(made.line_shift, threads, line_count)
  }

  if geometry.ways > 8 { return none }
  thread_count = try thread_counts.first_where(count => count >= threads)
  line_shift = thread_shift + (thread_count - 1).bit_width()
  if max(line_count, geometry.sets) > 1 << (32 - line_shift) { return none }

  spec grid = Grid { geometry, line_shift, thread_count }
  (promotions, removals) = make_tables(geometry.ways)
  lines = List.filled((2 * geometry.sets) << line_shift, no_line)
  proof starts_empty(grid, lines)
  VectorCaches {
    line_shift,
    set_mask: u32((geometry.sets - 1) << line_shift),
    own_mask: u32((geometry.sets << line_shift) - (1 << thread_shift)),
    thread_count,
    lines,
    promotions,
    removals,
    geometry,
    real_threads: threads,
  }
}

fn make_tables(ways: Int) -> (Box<[Vector; 256]>, Box<[Vector; 256]>) {
  require 1 <= ways <= 8
  claim are_promotions(result.0, ways) and are_removals(result.1)

  var promotions = Box.of([[u32(0); 8]; 256]), removals = Box.of([[u32(0); 8]; 256])
  for found in 0..9 {
    mask = (1 << found) % 256
    last_moved = min(found, ways - 1)
    var promotion = [u32(0); 8], removal = [u32(0); 8]
    for way in 0..8 {
      promotion[way] = u32(if 0 < way <= last_moved { way - 1 } else { way })
      removal[way] = u32(if way < found { way } else if way < 7 { way + 1 } else { found })
    }

    (promotions[mask], removals[mask]) = (promotion, removal)
  }

  (promotions, removals)
}

// Returns what a touch has below its line.
pub inline fn mark(thread: ThreadId, is_write: Bool) -> u32 {
  claim result == 4 * thread + Int(is_write)

  u32(thread << thread_shift) | (if is_write { write_bit } else { 0 })
}

pub spec fn is_mark(mark: u32, thread_count: Int) -> Bool {
  mark % 4 < 2 and mark / 4 < thread_count
}

// Each of these is a touch by one of the threads.
pub spec fn are_touches(words: [u32], line_shift: Shift, thread_count: Int) -> Bool {
  every word in words { touch_of(word, line_shift).thread < thread_count }
}

pub spec fn VectorCaches.has_added(self, before: VectorCaches, words: [u32]) -> Bool {
  @touches == before.touches + words.map(word => touch_of(word, before.line_shift))
    and @line_shift == before.line_shift
    and @geometry == before.geometry
    and @real_threads == before.real_threads
}

pub fn VectorCaches.touch_all(edit self, touches: [u32]) {
  require touches.size < 1 << 26  // so that a lane can count their hits and invalidations
  proved require are_touches(touches, @line_shift, @real_threads)
  claim @has_added(old self, touches)

  match @thread_count {
    1 => @touch_each<1>(touches)
    2 => @touch_each<2>(touches)
    4 => @touch_each<4>(touches)
    6 => @touch_each<6>(touches)
    9 => @touch_each<9>(touches)
    12 => @touch_each<12>(touches)
    16 => @touch_each<16>(touches)
    32 => @touch_each<32>(touches)
    else => panic("the count is one of thread_counts")
  }
}

simd fn VectorCaches.touch_each<threads>(edit self, touches: [u32]) {
  require @lines.size >= 2 * Int(@own_mask) + 8, @lines.size >= 2 * Int(@set_mask) + 8 * threads
  proved require threads == @thread_count, touches.size < 1 << 26
  proved require are_touches(touches, @line_shift, @real_threads)
  claim @has_added(old self, touches)

  spec grid = @grid()
  spec var so_far = @touches
  proof idle_threads_cost_nothing(so_far, @geometry, @real_threads, threads)
  (set_mask, own_mask) = (@set_mask, @own_mask)
  line_masks = [u32.max_value() <<% @line_shift; 8]
  promotions = @promotions[..256]
  edit lines = @lines[..]
  var hits = [u32(0); 8], removed = [u32(0); 8]
  for at in 0..touches.size {
    invariant so_far == @touches + touches[..at].map(word => touch_of(word, @line_shift))
    invariant grid.follows(lines, so_far)
    invariant fetches_of(so_far, @geometry) == @fetches + at - lane_sum(hits)
    invariant invalidations_of(so_far, @geometry, threads) == @invalidations + lane_sum(removed)
    invariant lane_sum(hits) <= at and lane_sum(removed) <= 32 * at

    touch = touches[at]
    spec next_touch = touch_of(touch, @line_shift)
    spec before = lines
    own = 2 * Int(touch & own_mask)
    var line = [u32(0); 8]
    for k in 0..8 { line[k] = touches[at] & line_masks[k] }
    spec key = touch & (u32.max_value() <<% @line_shift)
    spec set_start = 2 * Int(touch & set_mask)
    prove every k in 0..8 { line[k] == key }
    proof touch_is_placed(grid, touch, set_mask, own_mask)
    proof lanes_follow_rules(grid, before, so_far, next_touch)
    spec way = lane_of(before, own, key)
    (same, next) = look_up(lines, own, line, promotions, proof_only(@geometry.ways))
    count_hit(edit hits, same, proof_only(way))

    spec earlier_removed = removed
    if threads > 1 and touch & write_bit != 0 {
      first = 2 * Int(touch & set_mask)
      copies = count_copies<threads>(lines, first, line, same, proof_only(next_touch.thread))
      if any_lane(copies) {
        for k in 0..8 { removed[k] = removed[k] +% copies[k] }

        // With a count that's only known as it runs, the sets are loaded again here, which saves
        // the search above from keeping them all in registers.
        remove_from_set(edit lines, first, @thread_count, line, @removals)
      }
    }

    spec taken = if next_touch.is_write {
      sharers(before, set_start, threads, next_touch.thread, key)
    } else {
      0
    }

    prove lane_sum(removed) == lane_sum(earlier_removed) + taken and taken <= 32
    spec cleared = lines
    store(edit lines, own, next)
    proof touch_follows_rules(grid, so_far, next_touch, before, cleared, lines, next)
    spec so_far = so_far + [next_touch]
  }

  proof idle_threads_cost_nothing(so_far, @geometry, @real_threads, threads)
  @touches = proof_only(so_far)
  @fetches += touches.size - hits.sum(count => Int(count))
  @invalidations += removed.sum(count => Int(count))
}

// Returns which way of the set at `own` has the line, and the set with that line at its front.
inline fn look_up(
  lines: [u32],
  own: Int,
  line: Vector,
  promotions: [Vector],
  ways: ProofOnly<Int>,
) -> (Vector, Vector) {
  proved require is_spread(line),
    is_held_once(lines, own, line[0]),
    are_promotions(promotions, ways)
  claim marks_lane(result.0, lane_of(lines, own, line[0]))
  claim is_promoted(result.1, lines, own, line[0], ways)

  held_lines = load(lines, own)
  same = compare(held_lines, line)
  proof mask_names_lane(same, lane_of(lines, own, line[0]))
  var next = permute(held_lines, promotions[bits_of(same)])
  for k in 0..8 {
    next[k] = if k == 0 { line[k] } else { next[k] }
  }

  (same, next)
}

inline fn count_hit(edit hits: Vector, same: Vector, way: ProofOnly<Int>) {
  proved require 0 <= way <= 8, marks_lane(same, way), lane_sum(hits) < u32.max_value()
  claim lane_sum(hits) == lane_sum(old hits) + Int(way < 8)

  for k in 0..8 { hits[k] = hits[k] -% same[k] }
}

// Counts the copies that threads other than the writer have, by way. `same` marks the writer's own.
inline fn count_copies<threads>(
  lines: [u32],
  first: Int,
  line: Vector,
  same: Vector,
  writer: ProofOnly<Int>,
) -> Vector {
  proved require 0 <= writer < threads <= 32,
    is_spread(line),
    each_holds_once(lines, first, threads, line[0])
  proved require marks_lane(same, lane_of(lines, first + 8 * writer, line[0]))
  claim lane_sum(result) == sharers(lines, first, threads, writer, line[0])

  // A match is -1, so starting from the writer's own leaves only the others.
  spec own_way = lane_of(lines, first + 8 * writer, line[0])
  var copies = copy same
  for thread in 0..threads {
    invariant owed_sum(copies, own_way, thread <= writer)
      == sharers(lines, first, thread, writer, line[0])

    found = compare(load(lines, first + 8 * thread), line)
    spec earlier = copies
    spec way = lane_of(lines, first + 8 * thread, line[0])
    prove marks_lane(found, way)
    for k in 0..8 { copies[k] = copies[k] -% found[k] }
    prove every k in 0..8 {
      owed(copies, k, own_way, thread + 1 <= writer)
        == owed(earlier, k, own_way, thread <= writer) + Int(thread != writer and k == way)
    }
  }

  copies
}

inline fn any_lane(vector: Vector) -> Bool {
  claim result == (lane_sum(vector) != 0)

  bits_of(compare(vector, [0; 8])) != 0xff
}

// The gap goes to the end, where the next fetch fills it.
inline fn remove_from_set(
  edit lines: [u32],
  first: Int,
  thread_count: Int,
  line: Vector,
  removals: [Vector; 256],
) {
  proved require is_spread(line),
    each_holds_once(lines, first, thread_count, line[0]),
    are_removals(removals)
  claim has_removed(lines, old lines, first, thread_count, line[0])

  for thread in 0..thread_count {
    invariant has_removed(lines, old lines, first, thread, line[0])

    at = first + 8 * thread
    var held_lines = load(lines, at)
    same = compare(held_lines, line)
    spec way = lane_of(old lines, at, line[0])
    prove marks_lane(same, way)
    proof mask_names_lane(same, way)
    for k in 0..8 { held_lines[k] |= same[k] }
    prove every k in 0..8 {
      held_lines[k] == if k == way { no_line } else { (old lines)[at + k] }
    }

    store(edit lines, at, permute(held_lines, removals[bits_of(same)]))
    prove is_removed(lines, old lines, at, line[0])
  }
}
