// Why long sets can be seen as the one flat list that short sets are.
part of sets

pub spec fn Sets.has_set(self, set: Int) -> Bool { 0 <= set * @ways <= @lines.size - @ways }

pub spec fn Sets.ways_of(self, set: Int) -> [Int] { lines_in_set(@lines, set, @ways) }

pub spec fn Sets.has_replaced(self, before: Sets, set: Int, ways: [Int]) -> Bool {
  @ways == before.ways and @lines == spliced(before.lines, set * @ways, ways)
}

spec fn lines_in_set(lines: [Int], set: Int, ways: Int) -> [Int] {
  first = set * ways
  if 0 <= first <= first + ways <= lines.size { lines[first..first + ways] } else { [] }
}

spec fn spliced(lines: [Int], first: Int, ways: [Int]) -> [Int] {
  if 0 <= first <= lines.size - ways.size {
    lines[..first] + ways + lines[first + ways.size..]
  } else {
    lines
  }
}

spec fn are_shown(long: [LongSet], lines: [Int], ways: Int) -> Bool {
  lines.size == long.size * ways
    and every set, each in long { shows(lines_in_set(lines, set, ways), each.lines(), ways) }
}
