// Some of a long trace, on which the search can afford to try thousands of divisions.
import random
import ./pieces { Piece }
import ./segment { Actions, Segment }
import ./trace { Trace }

// The steps that are kept from the first use of a field that the windows miss.
const steps_for_missed_field = 64

// Consecutive steps, by their positions in the trace or in a segment.
data Stretch { from: Int, to: Int }

// Keeps a window of consecutive steps from each of `window_count` equal stretches of the trace. A
// trace that's no longer than the windows is kept whole. Every field that the trace touches is in
// the sample, since the search would otherwise see no harm in putting it anywhere.
pub fn sample(traced: Trace, window_count: Int, window_size: Int) -> Segment {
  require window_count > 0, window_size > 0

  if traced.step_count <= window_count * window_size {
    return gather(traced.segments, [Stretch { from: 0, to: traced.step_count }])
  }

  windows = window_starts(traced.step_count, window_count, window_size)
    .map(from => Stretch { from, to: from + window_size })
  windowed = gather(traced.segments, windows)
  extras = first_uses(traced, windowed.actions)
    .map(from => Stretch { from, to: from + steps_for_missed_field })
  if extras.is_empty() { return windowed }
  gather(traced.segments, (windows + extras).sorted_by(stretch => stretch.from))
}

// Evenly spaced windows could all land on the same loop of a trace that repeats, so each is moved
// by a random amount. The seed is fixed, to make runs repeatable.
fn window_starts(step_count: Int, window_count: Int, window_size: Int) -> List<Int> {
  var rng = random.new(0)
  stretch = step_count / window_count
  List.filled_by(window_count, k => k * stretch + rng.below(stretch - window_size + 1))
}

// Returns the position of each step that's the first to use a field that no known action has.
fn first_uses(traced: Trace, known: Actions) -> List<Int> {
  var is_missed = traced.usage.map(each => each.accesses() > 0), positions = List<Int>()
  for id in 0..known.count() {
    for field in known.at(id).fields { is_missed[field] = false }
  }

  var position = 0
  for segment in traced.segments {
    if not is_missed.has(true) { break }
    var is_seen = List.filled(segment.actions.count(), false)
    segment.all_steps(step => {
      if not replace(edit is_seen[step.action], true) {
        fields = segment.actions.at(step.action).fields
        if fields.any(field => is_missed[field]) { positions.push(position) }
        for field in fields { is_missed[field] = false }
      }

      position += 1
    })
  }

  positions
}

// Copies the steps that any stretch has into one segment. The stretches are sorted by their starts.
fn gather(segments: [Segment], stretches: [Stretch]) -> Segment {
  var kept = Gathered {}, first = 0, next = 0, done = 0
  for segment in segments {
    var new_ids = List<u32?>()
    end = first + segment.step_count
    while stretches.get(next) is some(stretch) and stretch.from < end {
      from = max(stretch.from, done)
      done = max(done, min(stretch.to, end))
      new_ids.grow_to(segment.actions.count(), none)
      kept.add(segment, Stretch { from: from - first, to: done - first }, edit new_ids)
      if stretch.to > end { break }
      next += 1
    }

    first = end
  }

  Segment(take kept.actions, kept.instances, kept.action_ids)
}

// An action's thread, whether it writes, its fields and their pieces.
type ActionKey = (Size, Bool, List<u32>, List<Piece>)

type Gathered {
  actions: Actions = Actions(),
  ids_by_key: Map<ActionKey, u32> = Map(),
  instances: List<u32> = [],
  action_ids: List<u32> = [],
}

// `new_ids` remembers what each of the segment's actions has become.
fn Gathered.add(edit self, segment: Segment, stretch: Stretch, edit new_ids: [u32?]) {
  segment.each_step(stretch.from, stretch.to, step => {
    id = new_ids[step.action] else @id_of(segment.actions, step.action)
    new_ids[step.action] = id
    @instances.push(step.instance)
    @action_ids.push(id)
  })
}

fn Gathered.id_of(edit self, source: Actions, id: Size) -> u32 {
  action = source.at(id)
  key: ActionKey = (action.thread, action.is_write, copy action.fields, copy action.pieces)
  new_id = @ids_by_key.get_or_insert(key, u32(@actions.count()))
  if new_id == @actions.count() { _ = @actions.add(action) }
  new_id
}
