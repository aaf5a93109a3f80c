// README.md's account of what a trace touches, for claims. It takes every field and every line in
// turn, with no shortcuts, and is never run.
import ./cache_rules { Touch, squeezed, squeezed_join }
import ./layout { Column, Layout }
import ./segment { Action, Actions, Segment, Step, sum_adds_action }
import ./slots { Slots }

part proofs/replay_rules

// All that decides which line a byte of the record is in.
pub spec data Scene { placed: Layout, slots: Slots, line_bytes: Int }

// Each field or piece that a line names is one access.
pub spec fn accesses_of(segments: [Segment]) -> Int {
  segments.sum(segment => segment.steps().sum(step => segment.actions.field_count(step.action)))
}

pub spec fn trace_touches(scene: Scene, segments: [Segment]) -> [Touch] {
  last = segments.last() else return []
  trace_touches(scene, segments[..segments.size - 1])
    + step_touches(scene, last.actions, last.steps())
}

pub spec fn step_touches(scene: Scene, actions: Actions, steps: [Step]) -> [Touch] {
  last = steps.last() else return []
  before = step_touches(scene, actions, steps[..steps.size - 1])
  if last.action >= actions.count() { return before }
  action = actions.at(last.action)
  before + action_touches(scene, action, action.fields.size, last.instance)
}

// The touches of an action's first `count` fields.
pub spec fn action_touches(scene: Scene, action: Action, count: Int, instance: u32) -> [Touch] {
  if not (0 < count <= action.fields.size) { return [] }
  action_touches(scene, action, count - 1, instance)
    + index_touches(scene, action, count - 1, instance)
    + field_touches(scene, action, count - 1, instance)
}

pub spec fn index_touches(scene: Scene, action: Action, k: Int, instance: u32) -> [Touch] {
  if not reads_index(scene, action, k) { return [] }
  index = scene.index_of(scene.home_of(action, k)) else return []
  row_touches(index, instance, action.thread, false, scene.line_bytes)
}

pub spec fn field_touches(scene: Scene, action: Action, k: Int, instance: u32) -> [Touch] {
  column = scene.placed.columns.get(action.fields.get(k) else 0) else return []
  row = scene.row_of(scene.home_of(action, k), instance)
  piece = action.pieces.get(k)
    else return row_touches(column, row, action.thread, action.is_write, scene.line_bytes)
  start = column.address(row) + piece.offset
  byte_touches(start, piece.size, action.thread, action.is_write, scene.line_bytes)
}

// A line of the trace reads a part's index once, before its first field in that part.
pub spec fn reads_index(scene: Scene, action: Action, k: Int) -> Bool {
  home = scene.home_of(action, k)
  scene.index_of(home) is not none and every j in 0..k { scene.home_of(action, j) != home }
}

pub spec fn index_reads_of(scene: Scene, segment: Segment) -> Int {
  segment.steps().sum(step => step_index_reads(scene, segment.actions, step.action))
}

spec fn step_index_reads(scene: Scene, actions: Actions, id: Int) -> Int {
  if not (0 <= id < actions.count()) { return 0 }
  action_index_reads(scene, actions.at(id), actions.field_count(id))
}

// Among an action's first `count` fields.
pub spec fn action_index_reads(scene: Scene, action: Action, count: Int) -> Int {
  if count <= 0 { return 0 }
  action_index_reads(scene, action, count - 1) + Int(reads_index(scene, action, count - 1))
}

// All of a member's bytes in one row.
pub spec fn row_touches(
  column: Column,
  row: Int,
  thread: Int,
  is_write: Bool,
  line_bytes: Int,
) -> [Touch] {
  byte_touches(column.address(row), column.size, thread, is_write, line_bytes)
}

// Every line from that of the first byte to that of the last.
spec fn byte_touches(
  start: Int,
  size: Int,
  thread: Int,
  is_write: Bool,
  line_bytes: Int,
) -> [Touch] {
  sweep(thread, is_write, line_of(start, line_bytes), line_of(start + size - 1, line_bytes))
}

pub spec fn sweep(thread: Int, is_write: Bool, first: Int, last: Int) -> [Touch] {
  decreases last - first + 1

  if last < first { return [] }
  sweep(thread, is_write, first, last - 1) + [Touch { thread, line: last, is_write }]
}

pub spec fn line_of(address: Int, line_bytes: Int) -> Int {
  opaque

  if line_bytes > 0 { address.floor_div(line_bytes) } else { 0 }
}

// The part that has an action's kth field.
pub spec fn Scene.home_of(self, action: Action, k: Int) -> Size {
  @placed.homes.get(action.fields.get(k) else 0) else 0
}

pub spec fn Scene.index_of(self, part: Size) -> Column? { @placed.indexes.get(part) }

spec fn Scene.row_of(self, part: Size, instance: u32) -> Int {
  if @index_of(part) is none { Int(instance) } else { @indexed_row(part, instance) }
}

// The proofs take an instance's row in an indexed part from the code. Tests check it.
pub spec fn Scene.indexed_row(self, part: Size, instance: u32) -> Int {
  opaque

  rows = @placed.rows.get(part) else return 0
  rows.row(@slots.slot(instance))
}

// A check on the rules themselves. Wherever a layout puts a field, an access is charged for a line
// exactly when that line holds one of the bytes that it touches.
pub proof fn charges_just_its_bytes(
  scene: Scene,
  action: Action,
  k: Int,
  instance: u32,
  line: Int,
) {
  require scene.line_bytes > 0, scene.placed.is_complete()
  require 0 <= k < action.fields.size, action.fields[k] < scene.placed.columns.size
  claim {
    (from, to) = touched_bytes(scene, action, k, instance)
    (any touch in field_touches(scene, action, k, instance) { touch.line == line })
      == any byte in from..to { byte.floor_div(scene.line_bytes) == line }
  }

  (from, to) = touched_bytes(scene, action, k, instance)
  (first, last) = (line_of(from, scene.line_bytes), line_of(to - 1, scene.line_bytes))
  sweep_has_lines(action.thread, action.is_write, first, last, line)
  lines_hold_bytes(from, to, scene.line_bytes, line)
}

// The address of the first byte of an action's kth access, and the one after its last.
spec fn touched_bytes(scene: Scene, action: Action, k: Int, instance: u32) -> (Int, Int) {
  column = scene.placed.columns.get(action.fields.get(k) else 0) else return (0, 0)
  start = column.address(scene.row_of(scene.home_of(action, k), instance))
  piece = action.pieces.get(k) else return (start, start + column.size)
  (start + piece.offset, start + piece.offset + piece.size)
}
