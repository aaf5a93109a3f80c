// Describes an action by up to eight of the bytes that it touches, in order, with at least one in
// each of its lines. A vector can then work out all of a step's lines at once.
import ./cache_rules { Touch, squeezed, squeezed_join }
import ./layout { Column, Layout }
import ./replay_rules {
  Scene, action_index_reads, action_touches, line_of, lines_are_near, sweep, sweeps_join,
}
import ./routines {
  Region, Routine, Routines, Span, are_in_memory, everywhere, is_routine, routine_touches,
  stand_for,
}
import ./vectors { Vector }
import ./segment { Action }
import ./vector_cache { is_mark, mark }

part proofs/probes

// Lane k is at starts[k] + instance * strides[k], and spare lanes repeat the last. An action that
// needs more lanes, or that touches an indexed part, isn't regular, and goes by its routine. This
// takes 128 bytes, so no vector straddles two of the processor's own lines.
pub data Probes {
  starts: Vector = [0; 8],
  strides: Vector = [0; 8],
  marks: Vector = [0; 8],
  is_regular: Bool = false,
  routine: Routine = Routine { first_span: 0, end_span: 0, thread: 0 },
}

pub spec fn Probes.is_by_one_of(self, thread_count: Int) -> Bool {
  if @is_regular {
    every k in 0..8 { is_mark(@marks[k], thread_count) }
  } else {
    @routine.thread < thread_count
  }
}

// The first and last of a field's bytes that take a lane, and how many lanes it takes.
pub data FieldProbes { first: u32, last: u32, stride: u32, lanes: u32 }

const too_many_lanes = 9

// Returns them by field. The layout's addresses have to fit in 32 bits.
pub fn of_fields(placed: Layout, line_bytes: Int, only: Region) -> List<FieldProbes> {
  require line_bytes.is_power_of_two()
  claim if only == everywhere and placed.is_complete() { describe(result, placed, line_bytes) }

  List.filled_by(placed.columns.size, id => {
    of_field(placed.columns[id], placed.indexes.has(placed.homes[id]), line_bytes, only)
  })
}

fn of_field(column: Column, is_indexed: Bool, line_bytes: Int, only: Region) -> FieldProbes {
  require line_bytes.is_power_of_two()
  claim if only == everywhere and column.size > 0 {
    describes(result, column, is_indexed, line_bytes)
  }

  if is_indexed or column.size > line_bytes + 1 {
    return FieldProbes { first: 0, last: 0, stride: 0, lanes: too_many_lanes }
  }

  if not only.has(column) {
    return FieldProbes { first: 0, last: 0, stride: 0, lanes: 0 }
  }

  (first, last, stride) =
    (u32(column.start), u32(column.start + column.size - 1), u32(column.stride))
  if is_one_line(column, first, line_bytes) {
    return FieldProbes { first, last: first, stride, lanes: 1 }
  }

  FieldProbes { first, last, stride, lanes: 2 }
}

// Returns true if, in every row, the column's bytes from this one on are in one line.
inline fn is_one_line(column: Column, address: u32, line_bytes: Int) -> Bool {
  proved require line_bytes.is_power_of_two(), 0 <= column.stride <= u32.max_value()
  claim if result {
    share_line(address, column.start + column.size - 1, column.stride, line_bytes)
  }

  last = u32(column.start + column.size - 1)
  is_in_block = Int(address ^ last) < column.block_bytes(line_bytes)
  proof if is_in_block {
    block_is_shared(address, last, column.stride, line_bytes.trailing_zeros())
  }

  is_in_block
}

// Takes whole fields one by one, which is quick, and is enough for most actions. Returns whether it
// was. The scene is given if nothing is left out of the replay.
pub inline fn Probes.fill_from_fields(
  edit self,
  action: Action,
  by_field: [FieldProbes],
  whole: ProofOnly<Scene?>,
) -> Bool {
  proved require if whole is some(scene) {
    scene.placed.is_complete()
      and scene.line_bytes > 0
      and describe(by_field, scene.placed, scene.line_bytes)
  }

  claim if result { @is_by_one_of(action.thread + 1) } else { self == old self }
  claim if result and whole is some(scene) {
    @are_for(scene, [], action) and action_index_reads(scene, action, action.fields.size) == 0
  }

  if not action.pieces.is_empty() { return false }
  var starts = [u32(0); 8], strides = [u32(0); 8], count: u32 = 0
  marks = [mark(action.thread, action.is_write); 8]
  spec var lanes: [Lane] = []
  spec var spans: [Span] = []
  proof if whole is some(scene) { no_fields_yet(scene, action) }
  for at, id in action.fields {
    invariant if whole is some(scene) {
      lanes.size == count
        and have_lanes(starts, strides, marks, lanes)
        and cover_fields(scene, lanes, spans, action, at)
    }

    field = by_field[id]
    if field.lanes == 0 { continue }
    if count + field.lanes > 8 { return false }
    for k in 0..8 {
      starts[k] = if u32(k) < count {
        starts[k]
      } else if u32(k) == count {
        field.first
      } else {
        field.last
      }

      strides[k] = if u32(k) < count { strides[k] } else { field.stride }
    }

    count += field.lanes
    proof if whole is some(scene) { field_is_covered(scene, by_field, lanes, spans, action, at) }
    spec lanes = lanes + field_lanes(field, action)
    spec spans = if whole is some(scene) { spans + [field_span(scene, action, at)] } else { spans }
  }

  (@starts, @strides, @marks) = (starts, strides, marks)
  @is_regular = count > 0
  @routine = Routine { first_span: 0, end_span: 0, thread: action.thread }
  proof if whole is some(scene) { fields_are_done(self, scene, lanes, spans, action) }
  true
}

// A span can cover many neighboring fields in a few lanes. Takes the action's routine.
pub fn Probes.fill_from_spans(
  edit self,
  action: Action,
  routine: Routine,
  compiled: Routines,
  line_bytes: Int,
) {
  proved require not @is_regular, routine.thread == action.thread, line_bytes.is_power_of_two()
  claim @is_by_one_of(action.thread + 1)
  claim if compiled.are_whole()
      and compiled.has(routine, action)
      and line_bytes == compiled.scene().line_bytes {
    @are_for(compiled.scene(), compiled.all_spans(), action)
  }

  spec scene = compiled.scene()
  spec is_whole =
    compiled.are_whole() and compiled.has(routine, action) and line_bytes == scene.line_bytes
  spec var lanes: [Lane] = []
  proof no_lanes_yet(scene, routine.thread)
  @routine = routine
  spans = compiled.spans_of(routine)
  var count = 0
  for at, span in spans {
    invariant @has_added(lanes, routine.thread) and lanes.size == count
    invariant if is_whole {
      cover(scene, lanes, spans[..at], routine.thread) and stay_inside(lanes, scene.placed)
    }

    if span.indexed_part is not none { return }
    last = span.column.start + span.column.size - 1
    var address = span.column.start
    proof if is_whole {
      span_is_begun(scene, lanes, spans[..at], span, routine.thread)
    }

    loop {
      invariant @has_added(lanes, routine.thread) and lanes.size == count
      invariant if is_whole {
        span.column.start <= address <= last
          and stay_inside(lanes, scene.placed)
          and cover_up_to(
            scene,
            lanes + [lane_at(span, address, routine.thread)],
            spans[..at],
            span,
            address,
            routine.thread,
          )
      }

      if count == 8 { return }
      @starts[count..].fill(u32(address))
      @strides[count..].fill(u32(span.column.stride))
      @marks[count..].fill(mark(routine.thread, span.is_write))
      count += 1
      spec lanes = lanes + [lane_at(span, address, routine.thread)]
      if is_one_line(span.column, u32(address), line_bytes) { break }
      next = min(address + line_bytes, last)
      proof if is_whole {
        span_goes_on(scene, lanes, spans[..at], span, address, next, routine.thread)
      }

      address = next
    }

    proof if is_whole {
      span_is_ended(scene, lanes, spans[..at], span, address, routine.thread)
    }
  }

  @is_regular = count > 0
  proof if is_whole and count > 0 { lanes_are_done(self, scene, lanes, spans, action) }
}
