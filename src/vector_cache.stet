// The cache model again, for the usual sizes. A set is one vector, so a read takes no branch.
//
// A touch is one u32. From the top, it has the line, the thread, a spare bit, and a bit for a
// write. So its low bits are the position of its set, in units of two lanes.
import ./cache { Geometry }
import ./rows { Row, bits_of, compare, load, permute, store }
import ./segment { ThreadId }

pub type Shift = Int where 0 <= it < 32

const write_bit: u32 = 1
const thread_shift = 2

// No line has these low bits.
pub const no_line = u32.max_value()

// A write searches every thread's set, in a loop that's unrolled for the next of these counts. With
// more threads, the other model's way of finding them is quicker.
const thread_counts = [1, 2, 4, 6, 9, 12, 16, 32]

pub type VectorCaches {
  pub readonly line_shift: Shift,  // where a touch has its line
  thread_count: Int,
  set_mask: u32,  // the bits of a touch that choose a set
  own_mask: u32,  // and with those, the bits that choose a thread
  // By set, then thread, then way, with the most recently used first.
  lines: List<u32>,
  // By the mask of the ways that have a line, where each way's next line comes from.
  promotions: Box<[Row; 256]>,
  removals: Box<[Row; 256]>,
  pub readonly fetches: Int = 0,
  pub readonly invalidations: Int = 0,
}

// Returns none if the caches, or the `line_count` lines of memory, are too many for this model.
pub fn VectorCaches.of(geometry: Geometry, threads: Size, line_count: Int) -> VectorCaches? {
  if geometry.ways > 8 { return none }
  thread_count = try thread_counts.first_where(count => count >= threads)
  line_shift = thread_shift + (thread_count - 1).bit_width()
  if max(line_count, geometry.sets) > 1 << (32 - line_shift) { return none }

  var promotions = Box.of([[u32(0); 8]; 256]), removals = Box.of([[u32(0); 8]; 256])
  for found in 0..=8 {
    mask = (1 << found) % 256
    last_moved = min(found, geometry.ways - 1)
    for way in 0..8 {
      promotions[mask][way] = u32(if 0 < way <= last_moved { way - 1 } else { way })
      removals[mask][way] = u32(if way < found { way } else if way < 7 { way + 1 } else { found })
    }
  }

  VectorCaches {
    line_shift,
    set_mask: u32((geometry.sets - 1) << line_shift),
    own_mask: u32((geometry.sets << line_shift) - (1 << thread_shift)),
    thread_count,
    lines: List.filled((2 * geometry.sets) << line_shift, no_line),
    promotions,
    removals,
  }
}

// Returns what a touch has below its line.
pub inline fn mark(thread: ThreadId, is_write: Bool) -> u32 {
  u32(thread << thread_shift) | (if is_write { write_bit } else { 0 })
}

pub fn VectorCaches.touch_all(edit self, touches: [u32]) {
  require touches.size < 1 << 26  // so that a lane can count their hits and invalidations

  match @thread_count {
    1 => @touch_each<1>(touches)
    2 => @touch_each<2>(touches)
    4 => @touch_each<4>(touches)
    6 => @touch_each<6>(touches)
    9 => @touch_each<9>(touches)
    12 => @touch_each<12>(touches)
    16 => @touch_each<16>(touches)
    32 => @touch_each<32>(touches)
    else => panic("the count is one of thread_counts")
  }
}

simd fn VectorCaches.touch_each<threads>(edit self, touches: [u32]) {
  require @lines.size >= 2 * Int(@own_mask) + 8, @lines.size >= 2 * Int(@set_mask) + 8 * threads

  (set_mask, own_mask) = (@set_mask, @own_mask)
  line_masks = [u32.max_value() <<% @line_shift; 8]
  promotions = @promotions[..256]
  edit lines = @lines[..]
  var hits = [u32(0); 8], removed = [u32(0); 8]
  for at in 0..touches.size {
    touch = touches[at]
    own = 2 * Int(touch & own_mask)
    var line = [u32(0); 8]
    for k in 0..8 { line[k] = touches[at] & line_masks[k] }
    held = load(lines, own)
    same = compare(held, line)
    for k in 0..8 { hits[k] = hits[k] -% same[k] }
    var next = permute(held, promotions[bits_of(same)])
    for k in 0..8 {
      next[k] = if k == 0 { line[k] } else { next[k] }
    }

    if threads > 1 and touch & write_bit != 0 {
      first = 2 * Int(touch & set_mask)

      // A match is -1, so starting from the writer's own leaves only the others.
      var copies = copy same
      for thread in 0..threads {
        found = compare(load(lines, first + 8 * thread), line)
        for k in 0..8 { copies[k] = copies[k] -% found[k] }
      }

      if bits_of(compare(copies, [0; 8])) != 0xff {
        for k in 0..8 { removed[k] = removed[k] +% copies[k] }

        // With a count that's only known as it runs, the sets are loaded again here, which saves
        // the search above from keeping them all in registers.
        remove_all(edit lines[first..first + 8 * @thread_count], line, @removals)
      }
    }

    store(edit lines, own, next)
  }

  @fetches += touches.size - hits.sum(count => Int(count))
  @invalidations += removed.sum(count => Int(count))
}

// The gap goes to the end, where the next fetch fills it.
inline fn remove_all(edit sets: [u32], line: Row, removals: [Row; 256]) {
  for at in 0..=sets.size - 8 by 8 {
    var held = load(sets, at)
    same = compare(held, line)
    for k in 0..8 { held[k] |= same[k] }
    store(edit sets, at, permute(held, removals[bits_of(same)]))
  }
}
