// What follows from the cache's rules.
part of cache_rules

// Touching a line twice running does nothing more than touching it once. The fast paths rely on it.

// Leaves out each touch that's the same as the one before it.
pub spec fn squeezed(touches: [Touch]) -> [Touch] {
  claim result.last() == touches.last() and result.first() == touches.first()

  last = touches.last() else return []
  before = touches[..touches.size - 1]
  if before.last() == last { squeezed(before) } else { squeezed(before) + [last] }
}

pub proof fn one_more(touches: [Touch], next: Touch) {
  claim squeezed(touches + [next])
    == if touches.last() == next { squeezed(touches) } else { squeezed(touches) + [next] }
}

spec fn glued(a: [Touch], b: [Touch]) -> [Touch] {
  if b.size > 0 and a.last() == b[0] { a + b[1..] } else { a + b }
}

proof fn squeezes_in_halves(a: [Touch], b: [Touch]) {
  claim squeezed(a + b) == glued(squeezed(a), squeezed(b))

  last = b.last() else return
  before = b[..b.size - 1]
  squeezes_in_halves(a, before)
  prove b == before + [last] and a + b == (a + before) + [last]
  one_more(before, last)
  one_more(a + before, last)
}

pub proof fn squeezed_join(a: [Touch], b: [Touch], like_a: [Touch], like_b: [Touch]) {
  require squeezed(a) == squeezed(like_a), squeezed(b) == squeezed(like_b)
  claim squeezed(a + b) == squeezed(like_a + like_b)

  squeezes_in_halves(a, b)
}

proof fn held_is_squeezed(touches: [Touch], geometry: Geometry, thread: Int, set: Int) {
  claim held(squeezed(touches), geometry, thread, set) == held(touches, geometry, thread, set)

  last = touches.last() else return
  before = touches[..touches.size - 1]
  held_is_squeezed(before, geometry, thread, set)
  if before.last() == last {
    repeat_changes_nothing(
      held(before[..before.size - 1], geometry, thread, set),
      last.line,
      geometry.ways,
    )
  }
}

proof fn repeat_changes_nothing(lines: [Int], line: Int, ways: Int) {
  require are_distinct(lines), ways >= 1
  claim after_use(lines, line, ways).first() == line
  claim after_use(after_use(lines, line, ways), line, ways) == after_use(lines, line, ways)
  claim every each in dropped(lines, line) { each != line }
  claim dropped(dropped(lines, line), line) == dropped(lines, line)
}

// Whoever has just touched a line holds it, and after a write nobody else does.
pub proof fn toucher_holds_line(touches: [Touch], geometry: Geometry, thread: Int) {
  require touches.size > 0
  claim if thread == touches[touches.size - 1].thread {
    holds(touches, geometry, thread, touches[touches.size - 1].line)
  } else if touches[touches.size - 1].is_write {
    not holds(touches, geometry, thread, touches[touches.size - 1].line)
  } else {
    true
  }
}

pub proof fn squeezing_keeps_counts(touches: [Touch], geometry: Geometry, thread_count: Int) {
  claim fetches_of(squeezed(touches), geometry) == fetches_of(touches, geometry)
  claim invalidations_of(squeezed(touches), geometry, thread_count)
    == invalidations_of(touches, geometry, thread_count)

  last = touches.last() else return
  before = touches[..touches.size - 1]
  squeezing_keeps_counts(before, geometry, thread_count)
  if before.last() == last {
    toucher_holds_line(before, geometry, last.thread)
    prove every thread in 0..thread_count {
      not (last.is_write and thread != last.thread and holds(before, geometry, thread, last.line))
    }
  } else {
    set = last.line % geometry.sets
    held_is_squeezed(before, geometry, last.thread, set)
    prove every thread in 0..thread_count {
      holds(squeezed(before), geometry, thread, last.line)
        == holds(before, geometry, thread, last.line)
    }
  }
}

// Why there are no more invalidations than fetches

spec fn held_count(touches: [Touch], geometry: Geometry, thread: Int, set_count: Int) -> Int {
  if set_count <= 0 { return 0 }
  held_count(touches, geometry, thread, set_count - 1)
    + held(touches, geometry, thread, set_count - 1).size
}

spec fn all_held(touches: [Touch], geometry: Geometry, thread_count: Int) -> Int {
  if thread_count <= 0 { return 0 }
  all_held(touches, geometry, thread_count - 1)
    + held_count(touches, geometry, thread_count - 1, geometry.sets)
}

// The most lines that a touch can add to a thread's cache, which is -1 if it takes one away.
spec fn gain(touches: [Touch], geometry: Geometry, thread: Int, next: Touch) -> Int {
  has_line = holds(touches, geometry, thread, next.line)
  if thread == next.thread { Int(not has_line) } else { -Int(next.is_write and has_line) }
}

proof fn thread_gains(
  touches: [Touch],
  geometry: Geometry,
  thread: Int,
  next: Touch,
  set_count: Int,
) {
  require next.line >= 0
  claim 0
    <= held_count(touches + [next], geometry, thread, set_count)
    <= held_count(touches, geometry, thread, set_count)
      + if next.line % geometry.sets < set_count {
        gain(touches, geometry, thread, next)
      } else {
        0
      }

  if set_count > 0 { thread_gains(touches, geometry, thread, next, set_count - 1) }
}

proof fn all_gain(touches: [Touch], geometry: Geometry, next: Touch, thread_count: Int) {
  require next.line >= 0, thread_count >= 0
  claim 0
    <= all_held(touches + [next], geometry, thread_count)
    <= all_held(touches, geometry, thread_count)
      + Int(next.thread < thread_count and not holds(touches, geometry, next.thread, next.line))
      - if next.is_write { other_holders(touches, geometry, thread_count, next) } else { 0 }

  if thread_count == 0 { return }
  all_gain(touches, geometry, next, thread_count - 1)
  thread_gains(touches, geometry, thread_count - 1, next, geometry.sets)
}

proof fn nothing_is_held(geometry: Geometry, thread_count: Int) {
  claim all_held([], geometry, thread_count) == 0

  if thread_count <= 0 { return }
  nothing_is_held(geometry, thread_count - 1)
  prove every sets in 0..=geometry.sets { held_count([], geometry, thread_count - 1, sets) == 0 }
}

// Every line that's held was fetched, and hasn't been invalidated since.
proof fn held_lines_were_fetched(touches: [Touch], geometry: Geometry, thread_count: Int) {
  require thread_count >= 0, every touch in touches { touch.line >= 0 }
  claim 0
    <= all_held(touches, geometry, thread_count)
    <= fetches_of(touches, geometry) - invalidations_of(touches, geometry, thread_count)

  last = touches.last() else {
    nothing_is_held(geometry, thread_count)
    return
  }

  before = touches[..touches.size - 1]
  held_lines_were_fetched(before, geometry, thread_count)
  all_gain(before, geometry, last, thread_count)
}
