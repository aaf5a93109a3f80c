import random
import ./advice { no_limit }
import ./helpers { Case, random_case, random_division }
import ./layout { Rows }
import ./replay
import ./sample

// Replays the whole of a short trace, and never gives up.
fn plain_score(case: Case, take untidy: Division, max_parts: Int) -> Scored? {
  Case { declared, traced, machine, .. } = case
  divided = moves.tidy(declared, traced, untidy)
  if not advice.is_allowed(declared, traced, declared.pin_leaders(), divided) { return none }
  if divided.parts.size > max_parts { return none }
  indexed = divided.parts.filter(part => part.storage is not :direct)
  row_counts = indexed.map(part => Rows(traced, part.fields).count)
  if row_counts.any(count => count == 0 or 4 * count > traced.touched_count) { return none }
  cost = machine.cost(replay.replay(declared, traced, machine, divided))
  Scored { score: Score { cost, parts_and_indexes: divided.parts.size + indexed.size }, divided }
}

// Tries one move at a time, and returns where it ends and the budget that's left.
fn plain_climb(
  case: Case,
  bundles: [Bundle],
  start: Scored,
  budget: Int,
  max_parts: Int,
) -> (Scored, Int) {
  var best = start, turn = 0, turns_without_gain = 0, trials_left = budget
  while turns_without_gain < bundles.size and trials_left > 0 {
    bundle = bundles[turn % bundles.size]
    all_moves = moves.moves_for(best.divided, bundle)
    tried = all_moves.first_items(trials_left)
    results =
      tried.map(move => plain_score(case, moves.apply(best.divided, bundle, move), max_parts))
    trials_left -= tried.size
    turn += 1
    turns_without_gain += 1
    for result in take results {
      if result is some(scored) and scored.score < best.score {
        best = scored
        turns_without_gain = 0
      }
    }
  }

  (best, trials_left)
}

// A test has one core, so this stands in for several, whose jobs finish in any order.
fn Climber.climb_out_of_order(self, start: Scored, edit rng: random.Rng) -> (Scored, Int) {
  var round = Round(start, first_turn: 0, @trials_left, @known), running = List<Job>()
  loop {
    while running.size < @core_count and round.next_job(@judging, @bundles) is some(job) {
      running.push(job)
    }

    if not running.is_empty() {
      round.finish_job(@run_job(running.swap_remove(rng.below(running.size))))
    } else if not round.start_again() {
      return (round.best, round.trials_left)
    }
  }
}

test "a climb ends where the plain one does, whatever order its jobs finish in" (seed: u64) {
  var rng = random.new(seed)
  check_against_plain(edit rng, has_pieces: each(false, true), has_limit: each(false, true))
}

// Ties, and gains that finish out of order, are too rare to count on meeting in a few new cases.
test "the same holds for many fixed cases" {
  set_time_limit(120s)
  var rng = random.new(1)
  for _ in 0..150 { check_against_plain(edit rng) }
}

fn check_against_plain(edit rng: random.Rng, has_pieces: Bool = false, has_limit: Bool = false) {
  case = random_case(edit rng, has_pieces)
  Case { declared, traced, machine, .. } = case
  sampled = sample.sample(traced, 1, 1000)
  has_floors = rng.below(4) > 0
  bundles = grouping.bundles(declared, traced)
  apart = Division { parts: bundles.map(bundle => division.Part { fields: bundle.fields }) }
  start = plain_score(case, random_division(declared.fields.size, edit rng), no_limit)
    else plain_score(case, apart, no_limit)
    else panic("bundles may always be apart")

  max_parts = if has_limit { start.divided.parts.size } else { no_limit }
  judging = Judge(declared, traced, sampled, machine, has_floors, max_parts)
  budget = rng.below([30, 1000][rng.below(2)])
  expected = plain_climb(case, bundles, start, budget, max_parts)
  var climber = Climber(judging, bundles, budget, core_count: 1 + rng.below(12))

  // The search forgets what it knows at every gain, at some of them, and then at none.
  for capacity in [0, 5, 4096] {
    climber.known = Known { capacity }
    expect climber.climb_out_of_order(start, edit rng) == expected
  }

  found = climber.climb(start)
  expect (found, climber.trials_left) == expected
}
