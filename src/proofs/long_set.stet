// Why a history with gaps holds a set's lines.
part of long_set

spec fn newest_first(history: [Int]) -> [Int] {
  claim every line in result {
    line != no_line and any each in history { each == line }
  }

  claim every line in history {
    line == no_line or any each in result { each == line }
  }

  last = history.last() else return []
  before = newest_first(history[..history.size - 1])
  if last == no_line { before } else { [last] + before }
}

spec fn are_positions(positions: Map<Int, Size>, history: List<Int>) -> Bool {
  (every at, line in history { line == no_line or positions.get(line) == at })
    and every line, at in positions { line >= 0 and at < history.size and history[at] == line }
}

pub spec fn displaced(lines: [Int], line: Int, ways: Int) -> Int {
  if any each in lines { each == line } { return line }
  lines.get(ways - 1) else no_line
}

proof fn gaps_hold_nothing(history: [Int]) {
  claim if every line in history { line == no_line } { newest_first(history) == [] }
}

proof fn reads_in_halves(older: [Int], newer: [Int]) {
  claim newest_first(older + newer) == newest_first(newer) + newest_first(older)

  if newer.size > 0 { reads_in_halves(older, newer[..newer.size - 1]) }
}

proof fn gap_drops_line(before: [Int], after: [Int], at: Int) {
  require 0 <= at < before.size, before[at] != no_line
  require after == before[..at] + [no_line] + before[at + 1..]
  require every k in at + 1..before.size { before[k] != before[at] }
  claim newest_first(before)
    == newest_first(before[at + 1..]) + [before[at]] + newest_first(before[..at])
  claim newest_first(after) == newest_first(before[at + 1..]) + newest_first(before[..at])
  claim newest_first(after) == dropped(newest_first(before), before[at])

  reads_in_halves(before[..at + 1], before[at + 1..])
}
