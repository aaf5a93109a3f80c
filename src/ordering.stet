// Looks for a cheap order of the fields in each part. A limit makes fields share a part although
// they aren't used together, and their order then decides how many lines a loop fetches.
import parallel
import ./division { Division, Part }
import ./judge { Judge, Scored }
import ./record { FieldId, Record }
import ./trace { Trace }

// These are all tried, whatever the budget.
const max_fields_for_every_order = 5

// This many starts are scored whatever the budget, and the cheapest few are climbed from.
const min_starts = 8
const climbed_starts = 4

// By field, the position of its group. Busier groups tend to come first.
type Groups = List<Size>

data Start { divided: Division, groups: Groups }

// Idle fields may lie between a part's busy ones. This brings those together as far as it can
// without adding padding, which takes no replay. It returns only the divisions that are new.
pub fn with_busy_fields_first(
  declared: Record,
  traced: Trace,
  divisions: [Division],
) -> List<Division> {
  var found = List<Division>()
  for source in divisions {
    var divided = source
    for edit part in divided.parts {
      part.fields.sort_by(id => (-declared.fields[id].shape.align, -traced.usage[id].accesses()))
    }

    if not divisions.has(divided) { found.push_unique(divided) }
  }

  found
}

// Takes divisions that have been admitted, best first, and returns reorderings of them. The parts
// of each guess are groups of fields that are used together.
//
// It starts with each group in one run. It then moves whole runs, and after them single fields, for
// as long as that lowers the cost.
pub fn improve(
  judging: Judge,
  divisions: [Division],
  guesses: [Division],
  budget: Int,
) -> List<Scored> {
  field_count = judging.declared.fields.size
  if judging.max_parts == 1 and field_count <= max_fields_for_every_order {
    return parallel.map(every_order(field_count), fields => full_score(judging, Division {
      parts: [Part { fields }],
    }))
  }

  var starts = starts_from(judging.declared, divisions, guesses)
  starts.truncate(max(min_starts, budget / 2))
  var scored = parallel.map(starts, start => (full_score(judging, start.divided), start.groups))
  scored.sort_by(((each, _)) => each.score)

  apart = List.filled_by(field_count, id => Size(id))
  var found = List<Scored>(), trials_left = budget - starts.size
  for (start, groups) in scored.first_items(climbed_starts) {
    by_runs = climb(judging, start, groups, edit trials_left)
    found.push(climb(judging, by_runs, apart, edit trials_left))
  }

  found
}

fn every_order(field_count: Size) -> List<List<FieldId>> {
  var orders: List<List<FieldId>> = [[]]
  ids = List.filled_by(field_count, id => FieldId(id))
  for _ in ids {
    orders = orders.flat_map(order => ids.filter(id => not order.has(id)).map(id => order + [id]))
  }

  orders
}

fn full_score(judging: Judge, take divided: Division) -> Scored {
  judging.score(divided) else panic("a trial with no limit on its cost isn't given up")
}

fn starts_from(declared: Record, divisions: [Division], guesses: [Division]) -> List<Start> {
  groupings = guesses.map(guess => guess.homes(declared.fields.size))
  var starts = List<Start>()
  for source in divisions {
    for groups in groupings {
      divided = in_runs(declared, source, groups)
      if not starts.any(start => start.divided == divided) {
        starts.push(Start { divided, groups })
      }
    }
  }

  starts
}

// Alignments fall in one run and rise in the next, so that the two share their padding.
fn in_runs(declared: Record, take divided: Division, groups: Groups) -> Division {
  for edit part in divided.parts {
    part.fields.sort_by(id => groups[id])
    var runs = runs_of(part, groups)
    for at, edit run in runs {
      direction = if at % 2 == 0 { -1 } else { 1 }
      run.sort_by(id => (direction * declared.fields[id].shape.align, id))
    }

    part.fields = runs.flat_map(run => run)
  }

  divided
}

// Fields of one group that are side by side.
type Run = List<FieldId>

fn runs_of(part: Part, groups: Groups) -> List<Run> {
  part.fields.chunks_by(id => groups[id]).map(run => copy run)
}

// Each move is about one run. A number is a position among its part's runs.
type Move = turn_round | go_to(Size) | swap_with(Size)

fn moves_for(runs: [Run], at: Size) -> List<Move> {
  var moves = List<Move>()
  if runs[at].size > 1 { moves.push(:turn_round) }
  for other in 0..runs.size {
    if other != at { moves.push(:go_to(other)) }
    if other > at + 1 { moves.push(:swap_with(other)) }
  }

  moves
}

fn apply(take runs: List<Run>, at: Size, move: Move) -> List<FieldId> {
  match move {
    :turn_round => runs[at].reverse()
    :go_to(other) => {
      run = runs.remove(at)
      runs.insert(other, run)
    }
    :swap_with(other) => runs.swap(at, other)
  }

  runs.flat_map(run => run)
}

// Goes round the runs, busiest first, and makes the best move of each, until a whole round has
// gained nothing or the budget is spent.
fn climb(judging: Judge, take start: Scored, groups: Groups, edit trials_left: Int) -> Scored {
  homes = start.divided.homes(groups.size)
  leaders = start.divided.parts
    .flat_map(part => runs_of(part, groups))
    .sorted_by(run => -run.sum(id => judging.traced.usage[id].accesses()))
    .map(run => run[0])

  var best = start, turn = 0, last_turn = leaders.size
  while turn < last_turn and trials_left > 0 {
    leader = leaders[turn % leaders.size]
    runs = runs_of(best.divided.parts[homes[leader]], groups)
    at = runs.find_where(run => run.has(leader)) else panic("a field stays in its part")
    var moves = moves_for(runs, at)
    moves.truncate(trials_left)
    results = parallel.map(moves, move => {
      var divided = best.divided
      divided.parts[homes[leader]].fields = apply(runs, at, move)
      judging.score(divided, best.score.cost)
    })

    trials_left -= moves.size
    turn += 1
    for result in take results {
      if result is some(scored) and scored.score < best.score {
        best = scored
        last_turn = turn + leaders.size
      }
    }
  }

  best
}
