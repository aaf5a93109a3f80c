// The lines in every set of every cache. Short sets are searched way by way, which is the quickest
// for them, and long ones aren't.
import ./cache { Extent, no_line, promoted, removed_from, reused_way, shows }
import ./long_set { LongSet }

part proofs/sets

pub const max_searched_ways = 128

pub type Sets {
  pub readonly ways: Extent,
  // By set, then way, with the most recently used first.
  pub readonly lines: ProofOnly<List<Int>>,
  // Only one of these is used.
  short: List<Int> = [],
  long: List<LongSet> = [],
}
  claim if @ways <= max_searched_ways { @short == @lines } else { are_shown(@long, @lines, @ways) }

pub fn Sets.new(count: Size, ways: Extent) -> Sets {
  claim result.ways == ways and result.lines.size == count * ways
  claim every line in result.lines { line == no_line }

  capacity = Size(count * ways)
  spec empty = range_list(0, capacity).map(_ => no_line)
  if ways <= max_searched_ways {
    Sets { ways, lines: proof_only(empty), short: List.filled(capacity, no_line) }
  } else {
    Sets { ways, lines: proof_only(empty), long: List.filled(count, LongSet()) }
  }
}

// Returns the line itself if the set had it, and otherwise what fell off the end.
pub inline fn Sets.move_to_front(edit self, set: Int, line: Int) -> Int {
  proved require @has_set(set), line >= 0
  claim @has_replaced(old self, set, promoted((old self).ways_of(set), line))
  claim result == (old self).ways_of(set)[reused_way((old self).ways_of(set), line)]

  first = set * @ways
  evicted = if @ways <= max_searched_ways {
    move_to_front(edit @short[first..first + @ways], line)
  } else {
    @long[set].move_to_front(line, @ways)
  }

  @lines = proof_only(spliced(@lines, first, promoted((old self).ways_of(set), line)))
  evicted
}

// Returns whether the set had the line.
pub inline fn Sets.remove(edit self, set: Int, line: Int) -> Bool {
  proved require @has_set(set), line >= 0
  claim @has_replaced(old self, set, removed_from((old self).ways_of(set), line))
  claim result == any way in (old self).ways_of(set) { way == line }

  first = set * @ways
  had_it = if @ways <= max_searched_ways {
    remove(edit @short[first..first + @ways], line)
  } else {
    @long[set].remove(line)
  }

  @lines = proof_only(spliced(@lines, first, removed_from((old self).ways_of(set), line)))
  had_it
}

inline fn move_to_front(edit ways: [Int], line: Int) -> Int {
  proved require ways.size > 0
  claim ways == promoted(old ways, line) and result == (old ways)[reused_way(old ways, line)]

  var carried = line
  for at, edit way in ways {
    invariant at <= reused_way(old ways, line) + 1
      and (at == ways.size or at <= reused_way(old ways, line))
    invariant carried == if at == 0 { line } else { (old ways)[at - 1] }

    carried = replace(edit way, carried)
    if carried == line { break }
  }

  carried
}

// The gap goes to the end, where the next fetch fills it.
inline fn remove(edit ways: [Int], line: Int) -> Bool {
  claim ways == removed_from(old ways, line) and result == (old ways).has(line)

  found = ways.find(line) else return false
  for way in found..ways.size - 1 { ways[way] = ways[way + 1] }
  ways[ways.size - 1] = no_line
  true
}
