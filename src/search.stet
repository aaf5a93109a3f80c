// Looks for cheap divisions. It starts from each guess in turn, cheapest first, and makes any move
// that lowers the cost of a sample, until none does or its budget is spent. The budget counts work
// and not time, so the answer is the same on every run and every computer. `plan` runs the stages
// in order.
import parallel
import random
import ./advice { PartLimit }
import ./cache { Geometry }
import ./climb { Climber }
import ./division { Division, Part }
import ./grouping { Bundle, Grouping }
import ./judge { Judge, Scored }
import ./merging
import ./ordering
import ./record { Record }
import ./replay { Machine }
import ./sample
import ./segment { Segment }
import ./sets
import ./trace { Trace }

// A multiple of the usual budget.
pub type Effort = u16 where it >= 1

// In touches of a line, counting every trial as a whole replay of the sample.
const usual_budget = 3_000_000_000

// This is lower because no floors spare its trials their replays.
const reordering_budget = usual_budget / 5

// Roughly what a trial's preparations take, in touches.
const work_per_field = 100
const work_per_action_field = 20
const work_per_cache_line = 8

// Searching this many ways takes about as long as a touch.
const ways_per_touch = 32

// A window has to be long enough to fill the cache, or the sample would show no evictions. The
// shortest windows fill the default cache, and no larger one.
const window_count = 64
const min_window_size = 4096
const window_steps_per_line = 8

// On a shorter sample, measuring a floor takes about as long as the replay that it might save.
const min_steps_for_floors = 4096

// Floors need a bit for each field and step of the sample.
const max_fields_for_floors = 512

// Under a limit, the search also starts at random up to this many times.
const random_starts = 64

// Each of these takes a replay of the whole trace.
const shortlist_size = 7
const reordered_shortlist_size = 3

// A search for one machine, with the sample and the first guesses that all of its stages share.
pub type Search {
  pub readonly declared: read Record,
  pub readonly traced: read Trace,
  machine: Machine,
  effort: Effort,
  core_count: Int,
  sampled: Segment,
  grouped: Grouping,
}

pub fn Search.new(
  declared: Record,
  traced: Trace,
  machine: Machine,
  effort: Effort = 1,
  core_count: Int = 1,
) -> Search {
  window_size = max(min_window_size, window_steps_per_line * machine.geometry.lines())
  sampled = sample.sample(traced, window_count, window_size)
  grouped = Grouping(declared, traced, sampled)
  Search { declared, traced, machine, effort, core_count, sampled, grouped }
}

// Returns the most promising divisions, best first, however many parts they have.
pub fn Search.propose(self) -> List<Division> {
  judging = Judge(@declared, @traced, @sampled, @machine, @has_floors())
  var climber = Climber(judging, @grouped.bundles, @trials_in(usual_budget), @core_count)
  best_of(climb_from_guesses(edit climber, judging, @grouped.guesses), shortlist_size)
}

// The same within a limit. It also starts from what was proposed without one.
pub fn Search.propose_within(self, max_parts: PartLimit, unlimited: [Division]) -> List<Division> {
  judging = Judge(@declared, @traced, @sampled, @machine, @has_floors(), max_parts)
  var climber = Climber(judging, @grouped.bundles, @trials_in(usual_budget), @core_count)
  guesses = unlimited + @grouped.guesses
  merged = merging.within(@traced, @grouped.bundles, guesses, max_parts, @effort)
  var found = climb_from_guesses(edit climber, judging, merged)
  if max_parts > 1 {
    found.append(climb_at_random(edit climber, judging, @grouped.bundles, guesses))
  }

  best_of(found, shortlist_size)
}

// Takes what was proposed within a limit, and returns the most promising orders of their fields.
pub fn Search.reorder(self, max_parts: PartLimit, divisions: [Division]) -> List<Division> {
  if divisions.is_empty() { return [] }

  judging = Judge(@declared, @traced, @sampled, @machine, has_floors: false, max_parts: max_parts)

  // Those were found with the most aligned fields first, which may have split a group that couldn't
  // be brought together. The first guesses keep their groups whole.
  merged = merging.within(@traced, @grouped.bundles, @grouped.guesses, max_parts, @effort)
    .filter_map(guess => judging.admit(guess))

  budget = @trials_in(reordering_budget)
  found = ordering.improve(judging, divisions + merged, @unpinned_guesses(), budget)
  best_of(found, reordered_shortlist_size)
}

// A pin keeps fields in one part, but not side by side, so it has no say in their order.
fn Search.unpinned_guesses(self) -> List<Division> {
  if @declared.pins.is_empty() { return @grouped.guesses }
  Grouping(Record { ..@declared, pins: [] }, @traced, @sampled).guesses
}

fn Search.has_floors(self) -> Bool {
  @sampled.step_count >= min_steps_for_floors and @declared.fields.size <= max_fields_for_floors
}

// Returns the guesses that could be recommended, and where a climb from each one ends.
fn climb_from_guesses(edit climber: Climber, judging: Judge, guesses: [Division]) -> List<Scored> {
  indexed_guesses = guesses.map(guess => with_rare_parts_indexed(judging, guess))
  scored = parallel.map(guesses + indexed_guesses, guess => judging.score(try judging.admit(guess)))
  starts = ranked(scored.filter_map(each => each))

  var found = copy starts
  for start in starts { found.push(climber.climb(start)) }
  found
}

// At the limit, two groups of fields can't trade parts in one move, so a climb soon gets stuck.
// Random starts get past that. They're usually worse, so they only have the budget that's left.
fn climb_at_random(
  edit climber: Climber,
  judging: Judge,
  bundles: [Bundle],
  groupings: [Division],
) -> List<Scored> {
  apart = Division { parts: bundles.map(bundle => Part { fields: bundle.fields }) }
  var found = List<Scored>(), rng = random.new(0)
  for turn in 0..random_starts {
    if climber.trials_left <= 0 { break }
    source = if turn % 2 == 0 { groupings[turn / 2 % groupings.size] } else { apart }
    dealt = merging.deal(judging.traced, source, judging.max_parts, edit rng) else continue
    start = judging.admit(dealt) else continue
    if judging.score(start) is some(scored) { found.push(climber.climb(scored)) }
  }

  found
}

fn best_of(found: [Scored], count: Size) -> List<Division> {
  ranked(found).first_items(count).map(each => each.divided)
}

// Sorts them by score, and drops repeats.
fn ranked(all: [Scored]) -> List<Scored> {
  var kept = List<Scored>()
  for each in all.sorted_by(scored => scored.score) { kept.push_unique(each) }
  kept
}

// An index often pays only after its host has given up a field to make room. No single move does
// both, so the search also starts from divisions that have their indexes already.
fn with_rare_parts_indexed(judging: Judge, guess: Division) -> Division {
  var parts = guess.parts
  host = parts[0].fields[0]
  for edit part in parts[1..] {
    if advice.is_rare(judging.traced, part.fields) { part.storage = :index_beside(host) }
  }

  Division { parts }
}

fn Search.trials_in(self, budget: Int) -> Int { budget * Int(@effort) / @work_per_trial() }

// Estimates the work of one trial.
fn Search.work_per_trial(self) -> Int {
  geometry = @machine.geometry
  actions = List.filled_by(@sampled.actions.count(), id => @sampled.actions.at(id))
  touches = actions.map(action => if action.pieces.is_empty() {
    action.fields.sum(id => 1 + @declared.fields[id].shape.size / geometry.line_bytes)
  } else {
    action.pieces.sum(piece => 1 + Int(piece.size) / geometry.line_bytes)
  })

  var all_touches = 0
  for id, repeats in @sampled.repeats { all_touches += repeats * touches[id] }

  thread_count = @traced.thread_names.size

  // A field may be compared with the others in its part, and its instances may be given rows.
  work_on_each_field = work_per_field + @declared.fields.size / 4 + @traced.touched_count / 64

  // A touch may search its own set, and those of a 64th of the other threads. A long set takes
  // about as long as the longest one that's searched.
  ways_searched = min(geometry.ways, sets.max_searched_ways) * (1 + thread_count / 64)
  all_touches * ways_searched.ceil_div(ways_per_touch)
    + actions.sum(action => action.fields.size) * work_per_action_field
    + @declared.fields.size * work_on_each_field
    + geometry.lines() * thread_count * work_per_cache_line
}
