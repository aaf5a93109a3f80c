// Looks for cheap divisions. It starts from each guess in turn, cheapest first, and makes any move
// that lowers the cost of a sample, until none does or its budget is spent. The budget counts work
// and not time, so the answer is the same on every run and every computer.
import parallel
import ./advice
import ./division { Division }
import ./grouping { Bundle, Visits }
import ./layout { Layout, Rows }
import ./moves
import ./record { FieldId, Record }
import ./replay { Machine }
import ./sample
import ./segment { Segment }
import ./trace { Trace }

// A multiple of the usual budget.
pub type Effort = u16 where it >= 1

// In touches of a line. This takes a few seconds on four cores.
const usual_budget = 3_000_000_000

// Roughly what a trial's preparations take, in touches.
const work_per_field = 100
const work_per_action_field = 20
const work_per_cache_line = 8

// Searching this many ways takes about as long as a touch.
const ways_per_touch = 32

// A window has to be long enough to fill the cache, or the sample would show no evictions.
const window_count = 64
const min_window_size = 4096
const window_steps_per_line = 8

// With the original, that's eight replays of the whole trace.
const shortlist_size = 7

// A part is rare if no more than one in this many of the trace's instances touch it.
const rare_one_in = 4

// Lower is better. Of two divisions that cost the same, the one with fewer parts and indexes wins.
type Score = (i128, Int)

data Scored { divided: Division, score: Score }

type Judge {
  declared: read Record,
  traced: read Trace,
  sampled: [Segment],
  machine: Machine,
  pin_leaders: List<FieldId>,
}

// Returns the most promising divisions, best first.
pub fn propose(
  declared: Record,
  traced: Trace,
  machine: Machine,
  effort: Effort,
) -> List<Division> {
  window_size = max(min_window_size, window_steps_per_line * machine.geometry.lines())
  sampled = [sample.sample(traced, window_count, window_size)]
  judge = Judge { declared, traced, sampled, machine, pin_leaders: declared.pin_leaders() }
  bundles = grouping.bundles(declared, traced)
  guesses = grouping.guesses(traced, bundles, Visits(traced, bundles, sampled[0]))
  indexed_guesses = guesses.map(guess => judge.with_rare_parts_indexed(guess))
  scored = parallel.map(guesses + indexed_guesses, guess => judge.score(guess))
  starts = ranked(scored.filter_map(each => each))

  var found = copy starts, trials_left = usual_budget * Int(effort) / judge.work_per_trial()
  for start in starts { found.push(judge.climb(bundles, start, edit trials_left)) }
  ranked(found).first_items(shortlist_size).map(each => each.divided)
}

// Sorts them by score, and drops repeats.
fn ranked(all: [Scored]) -> List<Scored> {
  var kept = List<Scored>()
  for each in all.sorted_by(scored => scored.score) { kept.push_unique(each) }
  kept
}

// An index often pays only after its host has given up a field to make room. No single move does
// both, so the search also starts from divisions that have their indexes already.
fn Judge.with_rare_parts_indexed(self, guess: Division) -> Division {
  var parts = guess.parts
  host = parts[0].fields[0]
  for edit part in parts[1..] {
    if @is_rare(Rows(@traced, part.fields)) { part.storage = :index_beside(host) }
  }

  Division { parts }
}

// Goes round the bundles, and makes the best move of each, until a whole round has gained nothing.
fn Judge.climb(self, bundles: [Bundle], take start: Scored, edit trials_left: Int) -> Scored {
  var best = start, turn = 0, turns_without_gain = 0
  while turns_without_gain < bundles.size and trials_left > 0 {
    bundle = bundles[turn % bundles.size]
    all_moves = moves.moves_for(best.divided, bundle)
    tried = all_moves.first_items(trials_left)
    results = parallel.map(tried, move => @score(moves.apply(best.divided, bundle, move)))
    trials_left -= tried.size
    turn += 1
    turns_without_gain += 1
    for result in take results {
      if result is some(scored) and scored.score < best.score {
        best = scored
        turns_without_gain = 0
      }
    }
  }

  best
}

// Tidies a division and replays it. Returns none if it couldn't be recommended.
fn Judge.score(self, take untidy: Division) -> Scored? {
  divided = moves.tidy(@declared, @traced, untidy)
  if not advice.is_allowed(@declared, @traced, @pin_leaders, divided) { return none }
  placed = Layout(@declared, @traced, divided, @machine.geometry.line_bytes)
  if placed.indexes.any((part, _) => not @is_rare(placed.rows[part])) { return none }

  cost = @machine.cost(replay.run(placed, @machine.geometry, @traced, @sampled))
  Scored { score: (cost, divided.parts.size + placed.indexes.size), divided }
}

// A part that's never touched has nothing to gain from an index.
fn Judge.is_rare(self, rows: Rows) -> Bool { 0 < rows.count * rare_one_in <= @traced.touched_count }

// Estimates the work of one call of score.
fn Judge.work_per_trial(self) -> Int {
  geometry = @machine.geometry
  actions = List.filled_by(@sampled[0].actions.count(), id => @sampled[0].actions.at(id))
  touches = actions.map(action => {
    action.fields.sum(id => 1 + @declared.fields[id].shape.size / geometry.line_bytes)
  })

  var all_touches = 0
  for id, repeats in @sampled[0].repeats { all_touches += repeats * touches[id] }

  thread_count = @traced.thread_names.size

  // A field may be compared with the others in its part, and its instances may be given rows.
  work_on_each_field = work_per_field + @declared.fields.size / 4 + @traced.touched_count / 64

  // A touch may search its own set, and those of a 64th of the other threads.
  ways_searched = geometry.ways * (1 + thread_count / 64)
  all_touches * ways_searched.ceil_div(ways_per_touch)
    + actions.sum(action => action.fields.size) * work_per_action_field
    + @declared.fields.size * work_on_each_field
    + geometry.lines() * thread_count * work_per_cache_line
}
