// Why eight lanes touch the lines that an action does, and stay inside the layout.
part of probes

pub spec data Lane { start: Int, stride: Int, thread: Int, is_write: Bool }

pub spec fn Lane.touch(self, instance: u32, line_bytes: Int) -> Touch {
  Touch {
    thread: @thread,
    line: line_of(@start + instance * @stride, line_bytes),
    is_write: @is_write,
  }
}

pub spec fn lane_touches(lanes: [Lane], instance: u32, line_bytes: Int) -> [Touch] {
  lanes.map(lane => lane.touch(instance, line_bytes))
}

pub spec fn Probes.lanes(self) -> [Lane] {
  opaque

  claim result.size == 8 and every k in 0..8 {
    result[k] == Lane {
      start: @starts[k],
      stride: @strides[k],
      thread: @marks[k] / 4,
      is_write: @marks[k] % 2 == 1,
    }
  }

  range_list(0, 8).map(k => Lane {
    start: @starts[k],
    stride: @strides[k],
    thread: @marks[k] / 4,
    is_write: @marks[k] % 2 == 1,
  })
}

// For any instance, the lanes touch what the action does, apart from repeats.
pub spec fn act_as(scene: Scene, lanes: [Lane], action: Action) -> Bool {
  opaque

  every instance: u32 {
    squeezed(lane_touches(lanes, instance, scene.line_bytes))
      == squeezed(action_touches(scene, action, action.fields.size, instance))
  }
}

// Even the highest instance's addresses are before the layout's end.
pub spec fn stay_inside(lanes: [Lane], placed: Layout) -> Bool {
  placed.instance_count == 0 or every lane in lanes {
    lane.start + (placed.instance_count - 1) * lane.stride < placed.end
  }
}

pub spec fn Probes.are_for(self, scene: Scene, all_spans: [Span], action: Action) -> Bool {
  opaque

  if @is_regular {
    return act_as(scene, @lanes(), action) and stay_inside(@lanes(), scene.placed)
  }

  @routine.thread == action.thread
    and @routine.first_span <= @routine.end_span <= all_spans.size
    and is_routine(scene, all_spans[@routine.first_span..@routine.end_span], action)
}

pub proof fn later_spans_change_nothing(
  filled: Probes,
  scene: Scene,
  spans: [Span],
  more: [Span],
  action: Action,
) {
  require filled.are_for(scene, spans, action), spans.is_prefix_of(more)
  claim filled.are_for(scene, more, action)
}

// Bytes that share a line in every row

spec fn share_line(a: Int, b: Int, stride: Int, line_bytes: Int) -> Bool {
  opaque

  every instance: u32 {
    line_of(a + instance * stride, line_bytes) == line_of(b + instance * stride, line_bytes)
  }
}

proof fn block_is_shared(a: Int, b: Int, stride: Int, line_shift: Int) {
  require 0 <= a <= u32.max_value(),
    0 <= b <= u32.max_value(),
    0 <= stride <= u32.max_value(),
    0 <= line_shift < 63
  require a ^ b < min(stride & -stride, 1 << line_shift)
  claim share_line(a, b, stride, 1 << line_shift)

  bits = min(stride.trailing_zeros(), line_shift)
  prove a >> bits == b >> bits by bits
  prove (stride >> bits) << bits == stride by bits
  (block, blocks_per_line) = (1 << bits, 1 << (line_shift - bits))
  prove 1 << line_shift == block * blocks_per_line
  prove every instance: u32 {
    line_of(a + instance * stride, 1 << line_shift)
      == line_of(b + instance * stride, 1 << line_shift)
  } by {
    blocks_decide_line(a, stride >> bits, instance, block, blocks_per_line)
    blocks_decide_line(b, stride >> bits, instance, block, blocks_per_line)
  }
}

proof fn blocks_decide_line(
  address: Int,
  stride_blocks: Int,
  row: Int,
  block: Int,
  blocks_per_line: Int,
) {
  require address >= 0, stride_blocks >= 0, row >= 0, block > 0, blocks_per_line > 0
  claim line_of(address + row * (stride_blocks * block), block * blocks_per_line)
    == (address / block + row * stride_blocks) / blocks_per_line
}

// What of_fields finds, for a replay that leaves nothing out.
pub spec fn describe(by_field: [FieldProbes], placed: Layout, line_bytes: Int) -> Bool {
  by_field.size == placed.columns.size == placed.homes.size and every id, field in by_field {
    describes(field, placed.columns[id], placed.indexes.has(placed.homes[id]), line_bytes)
  }
}

spec fn describes(field: FieldProbes, column: Column, is_indexed: Bool, line_bytes: Int) -> Bool {
  last = column.start + column.size - 1
  field.lanes == too_many_lanes
    or (not is_indexed
      and field.first == column.start
      and field.stride == column.stride
      and if field.lanes == 1 {
        field.last == field.first and share_line(field.first, last, field.stride, line_bytes)
      } else {
        field.lanes == 2 and field.last == last and column.size <= line_bytes + 1
      })
}

// Adding lanes one at a time

spec fn lane_at(span: Span, address: Int, thread: Int) -> Lane {
  Lane { start: address, stride: span.column.stride, thread, is_write: span.is_write }
}

spec fn cover(scene: Scene, lanes: [Lane], spans: [Span], thread: Int) -> Bool {
  opaque

  every instance: u32 {
    squeezed(lane_touches(lanes, instance, scene.line_bytes))
      == squeezed(routine_touches(scene, spans, thread, instance))
  }
}

spec fn touches_up_to(
  scene: Scene,
  span: Span,
  address: Int,
  thread: Int,
  instance: u32,
) -> [Touch] {
  offset = instance * span.column.stride
  sweep(
    thread,
    span.is_write,
    line_of(span.column.start + offset, scene.line_bytes),
    line_of(address + offset, scene.line_bytes),
  )
}

// They cover the spans, and then the next one as far as this address.
spec fn cover_up_to(
  scene: Scene,
  lanes: [Lane],
  spans: [Span],
  next: Span,
  address: Int,
  thread: Int,
) -> Bool {
  opaque

  every instance: u32 {
    squeezed(lane_touches(lanes, instance, scene.line_bytes)) == squeezed(
      routine_touches(scene, spans, thread, instance)
        + touches_up_to(scene, next, address, thread, instance)
    )
  }
}

proof fn no_lanes_yet(scene: Scene, thread: Int) { claim cover(scene, [], [], thread) }

proof fn span_is_begun(scene: Scene, lanes: [Lane], spans: [Span], next: Span, thread: Int) {
  require cover(scene, lanes, spans, thread)
  claim cover_up_to(
    scene,
    lanes + [lane_at(next, next.column.start, thread)],
    spans,
    next,
    next.column.start,
    thread,
  )

  lane = lane_at(next, next.column.start, thread)
  prove every instance: u32 {
    squeezed(lane_touches(lanes + [lane], instance, scene.line_bytes)) == squeezed(
      routine_touches(scene, spans, thread, instance)
        + touches_up_to(scene, next, next.column.start, thread, instance)
    )
  } by {
    added = [lane.touch(instance, scene.line_bytes)]
    earlier = lane_touches(lanes, instance, scene.line_bytes)
    prove lane_touches(lanes + [lane], instance, scene.line_bytes) == earlier + added
  }
}

proof fn span_goes_on(
  scene: Scene,
  lanes: [Lane],
  spans: [Span],
  next: Span,
  from: Int,
  to: Int,
  thread: Int,
) {
  require cover_up_to(scene, lanes, spans, next, from, thread)
  require scene.line_bytes > 0, next.column.start <= from <= to <= from + scene.line_bytes
  claim cover_up_to(scene, lanes + [lane_at(next, to, thread)], spans, next, to, thread)

  (lane, size) = (lane_at(next, to, thread), scene.line_bytes)
  prove every instance: u32 {
    squeezed(lane_touches(lanes + [lane], instance, size)) == squeezed(
      routine_touches(scene, spans, thread, instance)
        + touches_up_to(scene, next, to, thread, instance)
    )
  } by {
    offset = instance * next.column.stride
    added = [lane.touch(instance, size)]
    earlier = lane_touches(lanes, instance, size)
    lines_are_near(next.column.start + offset, from + offset, size)
    lines_are_near(from + offset, to + offset, size)
    prove lane_touches(lanes + [lane], instance, size) == earlier + added
  }
}

proof fn span_is_ended(
  scene: Scene,
  lanes: [Lane],
  spans: [Span],
  next: Span,
  address: Int,
  thread: Int,
) {
  require cover_up_to(scene, lanes, spans, next, address, thread), next.indexed_part is none
  require address == next.column.start + next.column.size - 1
    or share_line(
      address,
      next.column.start + next.column.size - 1,
      next.column.stride,
      scene.line_bytes,
    )
  claim cover(scene, lanes, spans + [next], thread)
}

// The vectors have these lanes, and the spare ones repeat the last.
spec fn have_lanes(starts: Vector, strides: Vector, marks: Vector, lanes: [Lane]) -> Bool {
  lanes.size == 0
    or (lanes.size <= 8 and every k in 0..8 {
      lane = lanes[min(k, lanes.size - 1)]
      starts[k] == lane.start
        and strides[k] == lane.stride
        and marks[k] == 4 * lane.thread + Int(lane.is_write)
    })
}

proof fn spare_lanes_add_nothing(all: [Lane], count: Int, instance: u32, line_bytes: Int) {
  require 0 < count <= all.size, every k in count..all.size { all[k] == all[count - 1] }
  claim squeezed(lane_touches(all, instance, line_bytes))
    == squeezed(lane_touches(all[..count], instance, line_bytes))

  if all.size == count { return }
  fewer = all[..all.size - 1]
  spare_lanes_add_nothing(fewer, count, instance, line_bytes)
}

proof fn lanes_are_done(
  filled: Probes,
  scene: Scene,
  lanes: [Lane],
  spans: [Span],
  action: Action,
) {
  require lanes.size > 0,
    have_lanes(filled.starts, filled.strides, filled.marks, lanes),
    stay_inside(lanes, scene.placed)
  require cover(scene, lanes, spans, action.thread), is_routine(scene, spans, action)
  claim act_as(scene, filled.lanes(), action) and stay_inside(filled.lanes(), scene.placed)

  prove every k in 0..8 { filled.lanes()[k] == lanes[min(k, lanes.size - 1)] }
  prove every instance: u32 {
    squeezed(lane_touches(filled.lanes(), instance, scene.line_bytes))
      == squeezed(action_touches(scene, action, action.fields.size, instance))
  } by {
    spare_lanes_add_nothing(filled.lanes(), lanes.size, instance, scene.line_bytes)
  }
}

// Taking an action's fields one by one

spec fn field_span(scene: Scene, action: Action, k: Int) -> Span {
  column = scene.placed.columns.get(action.fields.get(k) else 0)
    else Column { start: 0, stride: 0, size: 0, row_count: 0 }
  Span { column, indexed_part: none, is_write: action.is_write }
}

spec fn field_lanes(field: FieldProbes, action: Action) -> [Lane] {
  first = Lane {
    start: field.first,
    stride: field.stride,
    thread: action.thread,
    is_write: action.is_write,
  }

  if field.lanes == 1 { [first] } else { [first, Lane { ..first, start: field.last }] }
}

spec fn cover_fields(
  scene: Scene,
  lanes: [Lane],
  spans: [Span],
  action: Action,
  count: Int,
) -> Bool {
  opaque

  cover(scene, lanes, spans, action.thread)
    and stay_inside(lanes, scene.placed)
    and stand_for(scene, spans, action, count, false)
    and are_in_memory(spans, scene.placed)
    and action_index_reads(scene, action, count) == 0
    and (lanes.size > 0 or spans.size == 0)
}

proof fn no_fields_yet(scene: Scene, action: Action) {
  claim cover_fields(scene, [], [], action, 0)
}

proof fn field_is_covered(
  scene: Scene,
  by_field: [FieldProbes],
  lanes: [Lane],
  spans: [Span],
  action: Action,
  k: Int,
) {
  require scene.placed.is_complete(),
    scene.line_bytes > 0,
    describe(by_field, scene.placed, scene.line_bytes)
  require 0 <= k < action.fields.size,
    action.pieces.is_empty(),
    action.fields[k] < by_field.size,
    by_field[action.fields[k]].lanes != too_many_lanes
  require cover_fields(scene, lanes, spans, action, k)
  claim cover_fields(
    scene,
    lanes + field_lanes(by_field[action.fields[k]], action),
    spans + [field_span(scene, action, k)],
    action,
    k + 1,
  )

  (field, span, thread) = (by_field[action.fields[k]], field_span(scene, action, k), action.thread)
  routines.index_is_skipped(scene, spans, action, k)
  routines.field_is_added(scene, spans, span, action, k)
  span_is_begun(scene, lanes, spans, span, thread)
  begun = lanes + [lane_at(span, field.first, thread)]
  if field.lanes == 1 {
    span_is_ended(scene, begun, spans, span, field.first, thread)
  } else {
    span_goes_on(scene, begun, spans, span, field.first, field.last, thread)
  }
}

proof fn fields_are_done(
  filled: Probes,
  scene: Scene,
  lanes: [Lane],
  spans: [Span],
  action: Action,
) {
  require cover_fields(scene, lanes, spans, action, action.fields.size),
    have_lanes(filled.starts, filled.strides, filled.marks, lanes)
  require filled.is_regular == (lanes.size > 0),
    filled.routine == Routine { first_span: 0, end_span: 0, thread: action.thread }
  claim filled.are_for(scene, [], action)
    and action_index_reads(scene, action, action.fields.size) == 0

  if lanes.size > 0 { lanes_are_done(filled, scene, lanes, spans, action) }
}

spec fn Probes.has_added(self, lanes: [Lane], thread: Int) -> Bool {
  have_lanes(@starts, @strides, @marks, lanes) and every lane in lanes { lane.thread == thread }
}
