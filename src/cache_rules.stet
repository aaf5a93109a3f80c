// README.md's cache model, for claims. It says what a list of touches costs, and is never run.
import ./cache { Geometry }

part proofs/cache_rules

// A line is an address divided by the size of a line.
pub spec data Touch { thread: Int, line: Int, is_write: Bool }

// The lines that are in one set of a thread's cache after these touches, most recently used first.
pub spec fn held(touches: [Touch], geometry: Geometry, thread: Int, set: Int) -> [Int] {
  claim result.size <= geometry.ways and are_distinct(result)
  claim every line in result { line % geometry.sets == set }

  last = touches.last() else return []
  before = held(touches[..touches.size - 1], geometry, thread, set)
  if last.line % geometry.sets != set { return before }
  if last.thread == thread { return after_use(before, last.line, geometry.ways) }
  if last.is_write { dropped(before, last.line) } else { before }
}

// The line goes to the front, and if the set is then over full, the last line is evicted.
pub spec fn after_use(lines: [Int], line: Int, ways: Int) -> [Int] {
  used = [line] + dropped(lines, line)
  if 0 <= ways < used.size { used[..ways] } else { used }
}

pub spec fn dropped(lines: [Int], line: Int) -> [Int] {
  if lines.find_where(each => each == line) is some(at) { lines.without(at) } else { lines }
}

pub spec fn are_distinct(lines: [Int]) -> Bool {
  every k, line in lines {
    every j in 0..k { lines[j] != line }
  }
}

pub spec fn holds(touches: [Touch], geometry: Geometry, thread: Int, line: Int) -> Bool {
  any each in held(touches, geometry, thread, line % geometry.sets) { each == line }
}

// A touch is a fetch if its thread doesn't hold the line.
pub spec fn fetches_of(touches: [Touch], geometry: Geometry) -> Int {
  last = touches.last() else return 0
  before = touches[..touches.size - 1]
  fetches_of(before, geometry) + if holds(before, geometry, last.thread, last.line) { 0 } else { 1 }
}

// A write is an invalidation for each other thread that holds the line.
pub spec fn invalidations_of(touches: [Touch], geometry: Geometry, thread_count: Int) -> Int {
  last = touches.last() else return 0
  before = touches[..touches.size - 1]
  invalidations_of(before, geometry, thread_count)
    + if last.is_write { other_holders(before, geometry, thread_count, last) } else { 0 }
}

pub spec fn other_holders(
  touches: [Touch],
  geometry: Geometry,
  thread_count: Int,
  next: Touch,
) -> Int {
  range_list(0, max(thread_count, 0))
    .count(thread => thread != next.thread and holds(touches, geometry, thread, next.line))
}

// A check on the rules themselves. Only a line that was fetched can be taken away, and only once.
pub proof fn counts_add_up(touches: [Touch], geometry: Geometry, thread_count: Int) {
  require thread_count >= 0, every touch in touches { touch.line >= 0 }
  claim 0
    <= invalidations_of(touches, geometry, thread_count)
    <= fetches_of(touches, geometry)
    <= touches.size

  held_lines_were_fetched(touches, geometry, thread_count)
  if touches.size > 0 {
    counts_add_up(touches[..touches.size - 1], geometry, thread_count)
  }
}
