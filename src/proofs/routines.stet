// Why an action's spans touch what its fields do.
part of routines

pub spec fn Routines.scene(self) -> Scene {
  Scene { placed: @placed, slots: @slots, line_bytes: 1 << @line_shift }
}

// The routines leave nothing out, and the layout has all that they need.
pub spec fn Routines.are_whole(self) -> Bool { @only == everywhere and @placed.is_complete() }

pub spec fn Routines.is_like(self, other: Routines) -> Bool {
  identical(@scene(), other.scene()) and @are_whole() == other.are_whole()
}

pub spec fn span_row(scene: Scene, span: Span, instance: u32) -> Int {
  if span.indexed_part is some(part) { scene.indexed_row(part, instance) } else { Int(instance) }
}

pub spec fn span_touches(scene: Scene, span: Span, thread: Int, instance: u32) -> [Touch] {
  row_touches(span.column, span_row(scene, span, instance), thread, span.is_write, scene.line_bytes)
}

pub spec fn routine_touches(scene: Scene, spans: [Span], thread: Int, instance: u32) -> [Touch] {
  last = spans.last() else return []
  routine_touches(scene, spans[..spans.size - 1], thread, instance)
    + span_touches(scene, last, thread, instance)
}

// For any instance, the spans touch what `count` fields do, and the next one's index if
// `with_index`, apart from repeats.
pub spec fn stand_for(
  scene: Scene,
  spans: [Span],
  action: Action,
  count: Int,
  with_index: Bool,
) -> Bool {
  opaque

  every instance: u32 {
    squeezed(routine_touches(scene, spans, action.thread, instance)) == squeezed(
      action_touches(scene, action, count, instance)
        + if with_index { index_touches(scene, action, count, instance) } else { [] }
    )
  }
}

pub spec fn are_in_memory(spans: [Span], placed: Layout) -> Bool {
  every span in spans {
    span.column.size > 0 and (span.indexed_part is not none or placed.has_all_rows(span.column))
  }
}

// The routine is this action's.
pub spec fn Routines.has(self, routine: Routine, action: Action) -> Bool {
  routine.thread == action.thread
    and routine.first_span <= routine.end_span <= @spans.size
    and is_routine(@scene(), @spans[routine.first_span..routine.end_span], action)
}

pub spec fn is_routine(scene: Scene, spans: [Span], action: Action) -> Bool {
  stand_for(scene, spans, action, action.fields.size, false) and are_in_memory(spans, scene.placed)
}

// The span for an action's kth access alone.
pub spec fn is_field_span(scene: Scene, span: Span, action: Action, k: Int) -> Bool {
  0 <= k < action.fields.size
    and scene.placed.columns.get(action.fields[k]) is some(whole)
    and span.column.stride == whole.stride
    and (if action.pieces.get(k) is some(piece) {
      span.column.start == whole.start + piece.offset and span.column.size == piece.size
    } else {
      span.column == whole
    })
    and is_in_part(scene, span, action, scene.home_of(action, k))
}

spec fn is_in_part(scene: Scene, span: Span, action: Action, home: Size) -> Bool {
  span.is_write == action.is_write
    and (if scene.index_of(home) is none {
      span.indexed_part is none
    } else {
      span.indexed_part == home
    })
    and home < scene.placed.arrays.size
    and span.column.stride == scene.placed.arrays[home].stride
}

spec fn lists_lookups(scene: Scene, looked_up: [Size], action: Action, count: Int) -> Bool {
  looked_up.size == action_index_reads(scene, action, count) and every home: Size {
    looked_up.has(home)
      == (scene.index_of(home) is not none
        and any j in 0..count { scene.home_of(action, j) == home })
  }
}

pub proof fn no_spans_yet(scene: Scene, action: Action) {
  claim stand_for(scene, [], action, 0, false)
}

pub proof fn index_is_skipped(scene: Scene, spans: [Span], action: Action, k: Int) {
  require stand_for(scene, spans, action, k, false), not reads_index(scene, action, k)
  claim stand_for(scene, spans, action, k, true)
}

proof fn index_is_added(scene: Scene, spans: [Span], span: Span, action: Action, k: Int) {
  require stand_for(scene, spans, action, k, false), reads_index(scene, action, k)
  require scene.index_of(scene.home_of(action, k)) == span.column,
    span.indexed_part is none,
    not span.is_write
  claim stand_for(scene, spans + [span], action, k, true)

  prove every instance: u32 {
    squeezed(routine_touches(scene, spans + [span], action.thread, instance)) == squeezed(
      action_touches(scene, action, k, instance) + index_touches(scene, action, k, instance)
    )
  } by {
    added = index_touches(scene, action, k, instance)
    squeezed_join(
      routine_touches(scene, spans, action.thread, instance),
      added,
      action_touches(scene, action, k, instance),
      added,
    )
  }
}

pub proof fn field_is_added(scene: Scene, spans: [Span], span: Span, action: Action, k: Int) {
  require stand_for(scene, spans, action, k, true), is_field_span(scene, span, action, k)
  claim stand_for(scene, spans + [span], action, k + 1, false)

  prove every instance: u32 {
    squeezed(routine_touches(scene, spans + [span], action.thread, instance))
      == squeezed(action_touches(scene, action, k + 1, instance))
  } by {
    added = field_touches(scene, action, k, instance)
    earlier = action_touches(scene, action, k, instance) + index_touches(scene, action, k, instance)
    squeezed_join(routine_touches(scene, spans, action.thread, instance), added, earlier, added)
  }
}

// `joined` runs from the start of a to the end of b, which is less than a line after a.
spec fn is_join(joined: Span, a: Span, b: Span, line_bytes: Int) -> Bool {
  a.column.size > 0
    and b.column.size > 0
    and 0 <= b.column.start - (a.column.start + a.column.size) < line_bytes
    and joined.column.start == a.column.start
    and joined.column.start + joined.column.size == b.column.start + b.column.size
    and joined.column.stride == a.column.stride == b.column.stride
    and joined.indexed_part == a.indexed_part == b.indexed_part
    and joined.is_write == a.is_write
    and a.is_write == b.is_write
}

proof fn join_touches_both(
  scene: Scene,
  joined: Span,
  a: Span,
  b: Span,
  thread: Int,
  instance: u32,
) {
  require is_join(joined, a, b, scene.line_bytes)
  claim squeezed(span_touches(scene, joined, thread, instance))
    == squeezed(span_touches(scene, a, thread, instance) + span_touches(scene, b, thread, instance))

  (row, size) = (span_row(scene, a, instance), scene.line_bytes)
  (a_first, b_first) = (a.column.address(row), b.column.address(row))
  (a_last, b_last) = (a_first + a.column.size - 1, b_first + b.column.size - 1)
  lines_are_near(a_last, b_first, size)
  sweeps_join(
    thread,
    a.is_write,
    line_of(a_first, size),
    line_of(a_last, size),
    line_of(b_first, size),
    line_of(b_last, size),
  )
}

proof fn field_is_joined(
  scene: Scene,
  spans: [Span],
  joined: Span,
  span: Span,
  action: Action,
  k: Int,
) {
  require stand_for(scene, spans, action, k, true), is_field_span(scene, span, action, k)
  require spans.size > 0, is_join(joined, spans[spans.size - 1], span, scene.line_bytes)
  claim stand_for(scene, spans[..spans.size - 1] + [joined], action, k + 1, false)

  (rest, last) = (spans[..spans.size - 1], spans[spans.size - 1])
  field_is_added(scene, spans, span, action, k)
  prove every instance: u32 {
    squeezed(routine_touches(scene, rest + [joined], action.thread, instance))
      == squeezed(routine_touches(scene, spans + [span], action.thread, instance))
  } by {
    earlier = routine_touches(scene, rest, action.thread, instance)
    both = span_touches(scene, last, action.thread, instance)
      + span_touches(scene, span, action.thread, instance)
    join_touches_both(scene, joined, last, span, action.thread, instance)
    squeezed_join(earlier, span_touches(scene, joined, action.thread, instance), earlier, both)
  }
}

pub spec fn Routines.all_spans(self) -> [Span] { @spans }

// The last span is of a field in `last_home`, unless that's negative.
spec fn is_under_way(
  scene: Scene,
  spans: [Span],
  action: Action,
  count: Int,
  with_index: Bool,
  last_home: Int,
) -> Bool {
  stand_for(scene, spans, action, count, with_index)
    and are_in_memory(spans, scene.placed)
    and (last_home < 0
      or (spans.size > 0
        and last_home < scene.placed.arrays.size <= 1 << 56
        and is_in_part(scene, spans[spans.size - 1], action, last_home)))
}

pub spec fn sweep_bounds(scene: Scene, span: Span, instance: u32, first: Int, last: Int) -> Bool {
  start = span.column.address(span_row(scene, span, instance))
  first == line_of(start, scene.line_bytes)
    and last == line_of(start + span.column.size - 1, scene.line_bytes)
}

pub spec fn Routines.touches_of(self, routine: Routine, instance: u32) -> [Touch] {
  if not (routine.first_span <= routine.end_span <= @spans.size) { return [] }
  routine_touches(@scene(), @spans[routine.first_span..routine.end_span], routine.thread, instance)
}
