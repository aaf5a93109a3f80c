// Why neighboring bytes can be touched as one span, and index reads counted an action at a time.
part of replay_rules

pub proof fn lines_are_near(a: Int, b: Int, line_bytes: Int) {
  require line_bytes > 0, a <= b
  claim line_of(a, line_bytes) <= line_of(b, line_bytes)
  claim if b <= a + line_bytes { line_of(b, line_bytes) <= line_of(a, line_bytes) + 1 }
  claim if b == a + line_bytes { line_of(b, line_bytes) == line_of(a, line_bytes) + 1 }
}

pub proof fn sweeps_join(thread: Int, is_write: Bool, a: Int, b: Int, c: Int, d: Int) {
  require a <= b <= c <= b + 1, c <= d
  claim squeezed(sweep(thread, is_write, a, b) + sweep(thread, is_write, c, d))
    == squeezed(sweep(thread, is_write, a, d))
  decreases d - c

  last = Touch { thread, line: d, is_write }
  if d == c {
    prove sweep(thread, is_write, c, d) == [last]
  } else {
    sweeps_join(thread, is_write, a, b, c, d - 1)
  }
}

proof fn sweep_has_lines(thread: Int, is_write: Bool, first: Int, last: Int, line: Int) {
  claim (any touch in sweep(thread, is_write, first, last) { touch.line == line })
    == (first <= line <= last)
  decreases last - first + 1

  if last >= first { sweep_has_lines(thread, is_write, first, last - 1, line) }
}

proof fn lines_hold_bytes(from: Int, to: Int, line_bytes: Int, line: Int) {
  require line_bytes > 0, from < to
  claim (line_of(from, line_bytes) <= line <= line_of(to - 1, line_bytes))
    == any byte in from..to { byte.floor_div(line_bytes) == line }

  held = max(from, line * line_bytes)
  prove if line_of(from, line_bytes) <= line <= line_of(to - 1, line_bytes) {
    held < to and held.floor_div(line_bytes) == line
  }
}

// The index reads of the steps whose actions come before this one.
pub spec fn index_reads_below(scene: Scene, segment: Segment, id: Int) -> Int {
  opaque

  claim if id == 0 { result == 0 }
  claim if id == segment.actions.count() { result == index_reads_of(scene, segment) }

  segment.steps().sum(step => if step.action < id {
    step_index_reads(scene, segment.actions, step.action)
  } else {
    0
  })
}

pub proof fn index_reads_add_up(scene: Scene, segment: Segment, id: Int) {
  require 0 <= id < segment.actions.count()
  claim index_reads_below(scene, segment, id + 1)
    == index_reads_below(scene, segment, id)
      + segment.repeats[id] * action_index_reads(
        scene,
        segment.actions.at(id),
        segment.actions.at(id).fields.size,
      )

  sum_adds_action(segment.steps(), id, action => step_index_reads(scene, segment.actions, action))
}

// Some steps of a segment, for a replay that leaves nothing out.
pub spec data Batch { scene: Scene, actions: Actions, steps: [Step] }

pub spec fn Batch.between(self, from: Int, to: Int) -> Batch {
  Batch { ..self, steps: if 0 <= from <= to <= @steps.size { @steps[from..to] } else { [] } }
}

pub spec fn Batch.is_given_as(self, instances: [u32], action_ids: [u32]) -> Bool {
  segment.are_steps(instances, action_ids, @steps) and every step in @steps {
    step.instance < @scene.placed.instance_count and step.action < @actions.count()
  }
}

// Apart from repeats, `after` is `before` and then the touches of the first `count` steps.
pub spec fn Batch.leads(self, before: [Touch], after: [Touch], count: Int) -> Bool {
  opaque

  0 <= count <= @steps.size
    and squeezed(after) == squeezed(before + step_touches(@scene, @actions, @steps[..count]))
}

// Apart from repeats, these are the touches of one step.
pub spec fn Batch.has_step(self, at: Int, touches: [Touch]) -> Bool {
  0 <= at < @steps.size
    and @steps[at].action < @actions.count()
    and squeezed(touches) == squeezed(
      action_touches(
        @scene,
        @actions.at(@steps[at].action),
        @actions.field_count(@steps[at].action),
        @steps[at].instance,
      )
    )
}

pub proof fn no_steps_yet(batch: Batch, touches: [Touch]) { claim batch.leads(touches, touches, 0) }

pub proof fn step_is_added(
  batch: Batch,
  start: [Touch],
  before: [Touch],
  added: [Touch],
  after: [Touch],
  at: Int,
) {
  require batch.leads(start, before, at),
    batch.has_step(at, added),
    squeezed(after) == squeezed(before + added)
  claim batch.leads(start, after, at + 1)

  step = batch.steps[at]
  earlier = step_touches(batch.scene, batch.actions, batch.steps[..at])
  own = action_touches(
    batch.scene,
    batch.actions.at(step.action),
    batch.actions.field_count(step.action),
    step.instance,
  )
  squeezed_join(before, added, start + earlier, own)
}

proof fn steps_split(scene: Scene, actions: Actions, a: [Step], b: [Step]) {
  claim step_touches(scene, actions, a + b)
    == step_touches(scene, actions, a) + step_touches(scene, actions, b)

  if b.size == 0 { return }
  steps_split(scene, actions, a, b[..b.size - 1])
}

pub proof fn steps_are_added(
  batch: Batch,
  start: [Touch],
  before: [Touch],
  after: [Touch],
  at: Int,
  end: Int,
  count: Int,
) {
  require at <= end <= batch.steps.size,
    batch.leads(start, before, at),
    batch.between(at, end).leads(before, after, count)
  claim batch.leads(start, after, at + count)

  (earlier, later) = (batch.steps[..at], batch.steps[at..end][..count])
  steps_split(batch.scene, batch.actions, earlier, later)
  (done, added) = (
    step_touches(batch.scene, batch.actions, earlier),
    step_touches(batch.scene, batch.actions, later),
  )
  squeezed_join(before, added, start + done, added)
}

pub proof fn history_is_kept(
  batch: Batch,
  history: [Touch],
  before: [Touch],
  after: [Touch],
  count: Int,
) {
  require batch.leads(before, after, count)
  claim batch.leads(history + before, history + after, count)

  added = step_touches(batch.scene, batch.actions, batch.steps[..count])
  squeezed_join(history, after, history, before + added)
}
