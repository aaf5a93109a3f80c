// One set of one thread's cache, which takes about as long to use however many ways it has.
import ./cache { Extent, no_line }
import ./cache_rules { after_use, dropped }

part proofs/long_set

// The gaps are closed when there are this many uses for each line that's held.
const max_uses_per_line = 4

pub type LongSet {
  // The latest use of each line, oldest first. A line that's used again or lost leaves a gap.
  history: List<Int> = [],
  positions: Map<Int, Size> = Map(),  // in the history, by line
  oldest: Size = 0,                   // there are only gaps before this
}
  claim are_positions(@positions, @history)
  claim @positions.size == @lines().size
  claim @oldest <= @history.size and every at in 0..@oldest { @history[at] == no_line }

// The most recently used is first.
pub spec fn LongSet.lines(self) -> [Int] { newest_first(@history) }

pub fn LongSet.new() -> LongSet {
  claim result.lines() == []

  LongSet {}
}

// Returns the line itself if the set had it, and otherwise the line that was evicted, or no_line.
pub fn LongSet.move_to_front(edit self, line: Int, ways: Extent) -> Int {
  proved require line >= 0, @lines().size <= ways
  claim @lines() == after_use((old self).lines(), line, ways)
  claim result == displaced((old self).lines(), line, ways)

  if @history.last() == line { return line }
  if @history.size > max_uses_per_line * @positions.size { @close_gaps() }
  if @record_use(line) { return line }
  if @positions.size > ways { @evict() } else { no_line }
}

// Returns whether the set had the line.
fn LongSet.record_use(edit self, line: Int) -> Bool {
  proved require line >= 0
  claim @lines() == [line] + dropped((old self).lines(), line)
  claim result == any each in (old self).lines() { each == line }

  earlier = @positions.put(line, @history.size)
  if earlier is some(at) {
    @history[at] = no_line
    proof gap_drops_line(old @history, @history, at)
  }

  @history.push(line)
  earlier is not none
}

// Returns whether the set had the line.
pub fn LongSet.remove(edit self, line: Int) -> Bool {
  claim @lines() == dropped((old self).lines(), line)
  claim result == any each in (old self).lines() { each == line }

  at = @positions.swap_remove(line) else return false
  @history[at] = no_line
  proof gap_drops_line(old @history, @history, at)
  true
}

fn LongSet.evict(edit self) -> Int {
  proved require @lines().size > 0
  claim (old self).lines() == @lines() + [result]

  var at = @oldest
  proof gaps_hold_nothing(@history)
  while @history[at] == no_line {
    invariant at <= @history.size and every k in 0..at { @history[k] == no_line }

    at += 1
  }

  line = replace(edit @history[at], no_line)
  @positions.swap_remove(line)
  @oldest = at
  proof gap_drops_line(old @history, @history, at)
  proof gaps_hold_nothing((old @history)[..at])
  line
}

fn LongSet.close_gaps(edit self) {
  claim @lines() == (old self).lines()

  var kept = List<Int>()
  for at, line in @history {
    invariant newest_first(kept) == newest_first(@history[..at])
    invariant @positions.size == (old @positions).size
    invariant every k, each in kept { each >= 0 and @positions.get(each) == k }
    invariant kept.size <= at and every k in at..@history.size {
      @history[k] == no_line or @positions.get(@history[k]) == k
    }

    invariant every each, k in @positions {
      each >= 0 and (kept.get(k) == each or (k >= at and @history.get(k) == each))
    }

    if line == no_line { continue }
    @positions[line] = kept.size
    kept.push(line)
  }

  @history = kept
  @oldest = 0
}
