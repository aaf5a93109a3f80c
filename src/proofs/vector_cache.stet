// Why the vectors follow the cache's rules.
part of vector_cache

// Where the sets are

data Grid { geometry: Geometry, line_shift: Shift, thread_count: Int }

spec fn VectorCaches.grid(self) -> Grid {
  Grid { geometry: @geometry, line_shift: @line_shift, thread_count: @thread_count }
}

spec fn Grid.is_valid(self) -> Bool {
  @geometry.ways <= 8
    and 1 <= @thread_count <= 32
    and @line_shift <= 7
    and has_room(@line_shift, @thread_count, @geometry.sets)
}

spec fn Grid.has_masks(self, set_mask: u32, own_mask: u32) -> Bool {
  set_mask == (@geometry.sets - 1) << @line_shift
    and own_mask == (@geometry.sets << @line_shift) - 4
}

// What a lane has for a line.
spec fn Grid.key(self, line: Int) -> Int {
  opaque

  line * (1 << @line_shift)
}

spec fn Grid.start(self, set: Int) -> Int { 2 * @key(set) }

proof fn touch_is_placed(grid: Grid, word: u32, set_mask: u32, own_mask: u32) {
  require grid.is_valid(), grid.has_masks(set_mask, own_mask)
  claim word & (u32.max_value() <<% grid.line_shift)
      == grid.key(touch_of(word, grid.line_shift).line) by {
    cases grid.line_shift
  }

  claim word & set_mask == grid.key(touch_of(word, grid.line_shift).line % grid.geometry.sets) by {
    masks_choose_set(word, set_mask, own_mask, grid.line_shift, grid.geometry.sets.trailing_zeros())
    cases grid.line_shift
  }

  claim word & own_mask == (word & set_mask) + 4 * touch_of(word, grid.line_shift).thread by {
    masks_choose_set(word, set_mask, own_mask, grid.line_shift, grid.geometry.sets.trailing_zeros())
  }
}

proof fn masks_choose_set(word: u32, set_mask: u32, own_mask: u32, shift: Shift, set_bits: Int) {
  require 2 <= shift <= 7, 0 <= set_bits <= 30, 1 << set_bits <= 1 << (32 - shift)
  require set_mask == ((1 << set_bits) - 1) << shift, own_mask == ((1 << set_bits) << shift) - 4
  claim word & set_mask == (Int(word >> shift) & ((1 << set_bits) - 1)) << shift by bits
  claim word & own_mask == (word & set_mask) + 4 * ((word & ((u32(1) << shift) - 1)) >> 2) by bits
}

// The vector at `at` has these lines, and is empty after them.
spec fn Grid.shows(self, lanes: [u32], at: Int, lines: [Int]) -> Bool {
  0 <= at <= lanes.size - 8 and lines.size <= 8 and every k in 0..8 {
    lanes[at + k] == if k < lines.size { @key(lines[k]) } else { Int(no_line) }
  }
}

spec fn Grid.follows(self, lanes: [u32], touches: [Touch]) -> Bool {
  opaque

  lanes.size == @start(@geometry.sets) and every thread in 0..@thread_count {
    every set in 0..@geometry.sets {
      @shows(lanes, @start(set) + 8 * thread, held(touches, @geometry, thread, set))
    }
  }
}

proof fn starts_empty(grid: Grid, lanes: [u32]) {
  require grid.is_valid(), lanes.size == (2 * grid.geometry.sets) << grid.line_shift
  require every lane in lanes { lane == no_line }
  claim grid.follows(lanes, [])
}

// What each step does to the lanes

// Is 8 if no lane of the vector at `at` has the key.
spec fn lane_of(lanes: [u32], at: Int, key: Int) -> Int {
  opaque

  claim 0 <= result <= 8
  claim if 0 <= at <= lanes.size - 8 {
    (result == 8 or lanes[at + result] == key) and every k in 0..result { lanes[at + k] != key }
  }

  if not (0 <= at <= lanes.size - 8) { return 8 }
  lanes[at..at + 8].find_where(lane => lane == key) else 8
}

spec fn is_held_once(lanes: [u32], at: Int, key: Int) -> Bool {
  0 <= at <= lanes.size - 8
    and every k in 0..8 { (lanes[at + k] == key) == (k == lane_of(lanes, at, key)) }
}

spec fn each_holds_once(lanes: [u32], first: Int, thread_count: Int, key: Int) -> Bool {
  every thread in 0..thread_count { is_held_once(lanes, first + 8 * thread, key) }
}

spec fn sharers(lanes: [u32], first: Int, thread_count: Int, writer: Int, key: Int) -> Int {
  range_list(0, max(thread_count, 0))
    .count(thread => thread != writer and lane_of(lanes, first + 8 * thread, key) < 8)
}

spec fn is_spread(vector: Vector) -> Bool {
  every k in 0..8 { vector[k] == vector[0] }
}

spec fn marks_lane(vector: Vector, lane: Int) -> Bool {
  every k in 0..8 {
    vector[k] == if k == lane { u32.max_value() } else { 0 }
  }
}

spec fn mask_of(lane: Int) -> Int {
  claim 0 <= result < 256

  if 0 <= lane < 8 { [1, 2, 4, 8, 16, 32, 64, 128][lane] } else { 0 }
}

proof fn mask_names_lane(vector: Vector, lane: Int) {
  require 0 <= lane <= 8, marks_lane(vector, lane)
  claim vectors.top_bits(vector) == mask_of(lane)
}

spec fn lane_sum(vector: Vector) -> Int {
  Int(vector[0]) + vector[1] + vector[2] + vector[3] + vector[4] + vector[5] + vector[6] + vector[7]
}

// A lane's count of copies, which is one too low until the writer's own has been passed.
spec fn owed(copies: Vector, k: Int, own_way: Int, is_early: Bool) -> Int {
  if not (0 <= k < 8) { return 0 }
  if is_early and k == own_way { Int(copies[k] +% 1) } else { Int(copies[k]) }
}

spec fn owed_sum(copies: Vector, own_way: Int, is_early: Bool) -> Int {
  owed(copies, 0, own_way, is_early)
    + owed(copies, 1, own_way, is_early)
    + owed(copies, 2, own_way, is_early)
    + owed(copies, 3, own_way, is_early)
    + owed(copies, 4, own_way, is_early)
    + owed(copies, 5, own_way, is_early)
    + owed(copies, 6, own_way, is_early)
    + owed(copies, 7, own_way, is_early)
}

spec fn is_promotion(order: Vector, found: Int, ways: Int) -> Bool {
  every way in 0..8 {
    order[way] == if 0 < way <= min(found, ways - 1) { way - 1 } else { way }
  }
}

spec fn is_removal(order: Vector, found: Int) -> Bool {
  every way in 0..8 {
    order[way] == if way < found { way } else if way < 7 { way + 1 } else { found }
  }
}

spec fn are_promotions(orders: [Vector], ways: Int) -> Bool {
  orders.size == 256 and every found in 0..9 { is_promotion(orders[mask_of(found)], found, ways) }
}

spec fn are_removals(orders: [Vector]) -> Bool {
  orders.size == 256 and every found in 0..9 { is_removal(orders[mask_of(found)], found) }
}

spec fn is_promoted(vector: Vector, lanes: [u32], at: Int, key: Int, ways: Int) -> Bool {
  0 <= at <= lanes.size - 8 and vector[0] == key and every k in 1..8 {
    vector[k]
      == if k <= min(lane_of(lanes, at, key), ways - 1) { lanes[at + k - 1] } else { lanes[at + k] }
  }
}

spec fn is_removed(after: [u32], before: [u32], at: Int, key: Int) -> Bool {
  after.size == before.size and 0 <= at <= before.size - 8 and every k in 0..8 {
    after[at + k]
      == if k < lane_of(before, at, key) {
        before[at + k]
      } else if k < 7 {
        before[at + k + 1]
      } else {
        no_line
      }
  }
}

spec fn has_removed(after: [u32], before: [u32], first: Int, thread_count: Int, key: Int) -> Bool {
  after.size == before.size
    and (every k, lane in after { first <= k < first + 8 * thread_count or lane == before[k] })
    and every thread in 0..thread_count { is_removed(after, before, first + 8 * thread, key) }
}

// Why that's what the rules say

proof fn lane_is_position(grid: Grid, lanes: [u32], at: Int, lines: [Int], line: Int) {
  require grid.is_valid(), grid.shows(lanes, at, lines), cache_rules.are_distinct(lines)
  claim lane_of(lanes, at, grid.key(line)) == (lines.find_where(each => each == line) else 8)
  claim is_held_once(lanes, at, grid.key(line))
}

proof fn lanes_follow_rules(grid: Grid, lanes: [u32], touches: [Touch], next: Touch) {
  require grid.is_valid(),
    grid.follows(lanes, touches),
    0 <= next.thread < grid.thread_count,
    next.line >= 0
  claim each_holds_once(
    lanes,
    grid.start(next.line % grid.geometry.sets),
    grid.thread_count,
    grid.key(next.line),
  )
  claim fetches_of(touches + [next], grid.geometry)
    == fetches_of(touches, grid.geometry) + Int(
      lane_of(
        lanes,
        grid.start(next.line % grid.geometry.sets) + 8 * next.thread,
        grid.key(next.line),
      ) == 8
    )
  claim invalidations_of(touches + [next], grid.geometry, grid.thread_count)
    == invalidations_of(touches, grid.geometry, grid.thread_count)
      + if next.is_write {
        sharers(
          lanes,
          grid.start(next.line % grid.geometry.sets),
          grid.thread_count,
          next.thread,
          grid.key(next.line),
        )
      } else {
        0
      }

  set = next.line % grid.geometry.sets
  (first, key) = (grid.start(set), grid.key(next.line))
  prove every thread in 0..grid.thread_count {
    is_held_once(lanes, first + 8 * thread, key)
      and (lane_of(lanes, first + 8 * thread, key) < 8)
        == cache_rules.holds(touches, grid.geometry, thread, next.line)
  } by {
    lane_is_position(
      grid,
      lanes,
      first + 8 * thread,
      held(touches, grid.geometry, thread, set),
      next.line,
    )
  }
}

proof fn promotion_is_use(
  grid: Grid,
  before: [u32],
  after: [u32],
  at: Int,
  vector: Vector,
  lines: [Int],
  line: Int,
) {
  require grid.is_valid(),
    grid.shows(before, at, lines),
    cache_rules.are_distinct(lines),
    lines.size <= grid.geometry.ways
  require is_promoted(vector, before, at, grid.key(line), grid.geometry.ways)
  require after.size == before.size, every k in 0..8 { after[at + k] == vector[k] }
  claim grid.shows(after, at, after_use(lines, line, grid.geometry.ways))

  lane_is_position(grid, before, at, lines, line)
}

proof fn removal_is_drop(
  grid: Grid,
  before: [u32],
  after: [u32],
  at: Int,
  lines: [Int],
  line: Int,
) {
  require grid.is_valid(), grid.shows(before, at, lines), cache_rules.are_distinct(lines)
  require is_removed(after, before, at, grid.key(line))
  claim grid.shows(after, at, dropped(lines, line))

  lane_is_position(grid, before, at, lines, line)
}

// `cleared` is after any invalidations, and `after` has the toucher's new vector as well.
proof fn touch_follows_rules(
  grid: Grid,
  touches: [Touch],
  next: Touch,
  before: [u32],
  cleared: [u32],
  after: [u32],
  vector: Vector,
) {
  require grid.is_valid(),
    grid.follows(before, touches),
    0 <= next.thread < grid.thread_count,
    next.line >= 0
  require is_touch(
    grid.start(next.line % grid.geometry.sets),
    grid.key(next.line),
    grid,
    next,
    before,
    cleared,
    after,
    vector,
  )
  claim grid.follows(after, touches + [next])

  set = next.line % grid.geometry.sets
  (first, key) = (grid.start(set), grid.key(next.line))
  prove (touches + [next])[..touches.size] == touches
  prove every t in 0..grid.thread_count {
    every s in 0..grid.geometry.sets {
      grid.shows(after, grid.start(s) + 8 * t, held(touches + [next], grid.geometry, t, s))
    }
  } by {
    lines = held(touches, grid.geometry, t, s)
    at = grid.start(s) + 8 * t
    prove grid.shows(before, at, lines)
    if s != set {} else if t == next.thread {
      promotion_is_use(grid, before, after, at, vector, lines, next.line)
    } else if next.is_write {
      prove is_removed(cleared, before, at, key)
      removal_is_drop(grid, before, after, at, lines, next.line)
    }
  }
}

spec fn is_touch(
  first: Int,
  key: Int,
  grid: Grid,
  next: Touch,
  before: [u32],
  cleared: [u32],
  after: [u32],
  vector: Vector,
) -> Bool {
  own = first + 8 * next.thread
  is_promoted(vector, before, own, key, grid.geometry.ways)
    and ((cleared == before
        and (not next.is_write or sharers(before, first, grid.thread_count, next.thread, key) == 0))
      or (next.is_write and has_removed(cleared, before, first, grid.thread_count, key)))
    and after.size == cleared.size
    and every k, lane in after {
      lane == if own <= k < own + 8 { vector[k - own] } else { cleared[k] }
    }
}

proof fn idle_thread_holds_nothing(touches: [Touch], geometry: Geometry, thread: Int, set: Int) {
  require every touch in touches { touch.thread != thread }
  claim held(touches, geometry, thread, set).size == 0
}

proof fn idle_threads_cost_nothing(touches: [Touch], geometry: Geometry, real: Int, padded: Int) {
  require 0 <= real <= padded, every touch in touches { touch.thread < real }
  claim invalidations_of(touches, geometry, real) == invalidations_of(touches, geometry, padded)

  last = touches.last() else return
  before = touches[..touches.size - 1]
  idle_threads_cost_nothing(before, geometry, real, padded)
  prove every thread in real..padded {
    not cache_rules.holds(before, geometry, thread, last.line)
  } by {
    idle_thread_holds_nothing(before, geometry, thread, last.line % geometry.sets)
  }
}

pub proof fn word_keeps_mark(line: u32, mark: u32, line_shift: Shift, thread_count: Int) {
  require has_room(line_shift, thread_count, 0), is_mark(mark, thread_count)
  claim touch_of((line <<% line_shift) | mark, line_shift).thread == mark / 4

  claim touch_of((line <<% line_shift) | mark, line_shift).is_write == (mark % 2 == 1)

  claim if line < 1 << (32 - line_shift) {
    touch_of((line <<% line_shift) | mark, line_shift).line == line
  }

  claim (line <<% line_shift) | mark != no_line
}
