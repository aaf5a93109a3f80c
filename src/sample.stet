// A part of a long trace, on which the search can afford to try thousands of divisions.
import random
import ./trace { Action, Step, Trace }

// The steps refer to the sample's own actions.
pub data Sample { actions: List<Action>, steps: List<Step> }

// The steps that are kept from the first use of a field that the windows miss.
const steps_for_missed_field = 64

// Keeps a window of consecutive steps from each of `window_count` equal stretches of the trace. A
// trace that's no longer than the windows is kept whole. Every field that the trace touches is in
// the sample, since the search would otherwise see no harm in putting it anywhere.
pub fn Sample.new(traced: Trace, window_count: Int, window_size: Int) -> Sample {
  require window_count > 0, window_size > 0

  if traced.steps.size <= window_count * window_size {
    return Sample { actions: traced.actions, steps: traced.steps }
  }

  starts = window_starts(traced.steps.size, window_count, window_size)
  var coverage = Coverage(traced)
  for start in starts {
    for step in traced.steps[start..start + window_size] { _ = coverage.add(traced, step.action) }
  }

  var sample = Sample { actions: [], steps: [] }, new_ids = Map<u32, u32>()
  var next_window = 0, keep_until = 0
  for at, step in traced.steps {
    if starts.get(next_window) == at {
      keep_until = max(keep_until, at + window_size)
      next_window += 1
    }

    if coverage.add(traced, step.action) {
      keep_until = max(keep_until, at + steps_for_missed_field)
    }

    if at >= keep_until { continue }
    action = new_ids.get_or_insert(step.action, u32(sample.actions.size))
    if action == sample.actions.size { sample.actions.push(traced.actions[step.action]) }
    sample.steps.push(Step { ..step, action })
  }

  sample
}

// Evenly spaced windows could all land on the same loop of a trace that repeats, so each is moved
// by a random amount. The seed is fixed, to make runs repeatable.
fn window_starts(step_count: Int, window_count: Int, window_size: Int) -> List<Int> {
  var rng = random.new(0)
  stretch = step_count / window_count
  List.filled_by(window_count, k => k * stretch + rng.below(stretch - window_size + 1))
}

type Coverage { has_action: List<Bool>, has_field: List<Bool> }

fn Coverage.new(traced: Trace) -> Coverage {
  Coverage {
    has_action: List.filled(traced.actions.size, false),
    has_field: List.filled(traced.usage.size, false),
  }
}

// Returns whether the action has a field that hadn't been covered.
fn Coverage.add(edit self, traced: Trace, action: u32) -> Bool {
  if replace(edit @has_action[action], true) { return false }
  fields = traced.actions[action].fields
  has_new_field = fields.any(id => not @has_field[id])
  for id in fields { @has_field[id] = true }
  has_new_field
}
