// Turns a segment's actions into spans of bytes, so that a replay's loop looks nothing up.
import ./cache_rules { Touch, squeezed, squeezed_join }
import ./layout { Column, Layout }
import ./replay_rules {
  Scene, action_index_reads, action_touches, field_touches, index_touches, line_of, lines_are_near,
  reads_index, row_touches, sweeps_join,
}
import ./segment { Action, ThreadId }
import ./slots { Slots }

part proofs/routines

// Consecutive bytes that an action touches. They're in the instance's own row, unless they belong
// to an indexed part.
pub data Span { column: Column, indexed_part: Size?, is_write: Bool }

// One action's spans.
pub data Routine { first_span: Size, end_span: Size, thread: ThreadId }

// Memory from its first byte to its last.
pub data Region { first: Int, last: Int }

pub const everywhere = Region { first: Int.min_value(), last: Int.max_value() }

pub inline fn Region.has(self, column: Column) -> Bool { @first <= column.start <= @last }

pub type Routines {
  placed: read Layout,
  slots: read Slots,
  line_shift: Int,
  indexes: List<Column?>,  // by part
  only: Region,
  spans: List<Span> = [],
  looked_up: List<Size> = [],         // only kept to be used again
  pub readonly index_reads: Int = 0,  // in all the segments so far
}
  claim 0 <= @line_shift < 63
  claim every part, index in @indexes { index == @placed.indexes.get(part) }

// The routines leave out any array that isn't in `only`.
pub fn Routines.new(placed: Layout, slots: Slots, line_bytes: Int, only: Region) -> Routines {
  require line_bytes.is_power_of_two()
  claim identical(result.scene(), Scene { placed, slots, line_bytes }) and result.index_reads == 0
  claim result.are_whole() == (only == everywhere and placed.is_complete())

  indexes = List.filled_by(placed.arrays.size, part => placed.indexes.get(part))
  Routines { placed, slots, line_shift: line_bytes.trailing_zeros(), indexes, only }
}

// Forgets the routines of the last segment.
pub fn Routines.clear(edit self) { @spans.clear() }

// Takes an action that has this many steps.
pub fn Routines.add(edit self, action: Action, repeats: Int) -> Routine {
  claim @is_like(old self) and (old self).all_spans().is_prefix_of(@all_spans())
  claim result.thread == action.thread
  claim if @are_whole() { @has(result, action) }
  claim @index_reads
    == old @index_reads + repeats * action_index_reads(@scene(), action, action.fields.size)

  first_span = @spans.size
  @looked_up.clear()
  @add_spans(action)
  @index_reads += repeats * @looked_up.size
  Routine { first_span, end_span: @spans.size, thread: action.thread }
}

pub inline fn Routines.spans_of(self, routine: Routine) -> [Span] {
  @spans[routine.first_span..routine.end_span]
}

// An action reads a part's index once, just before its first field in that part.
inline fn Routines.add_spans(edit self, action: Action) {
  proved require @looked_up.is_empty()
  claim (old @spans).is_prefix_of(@spans)
    and lists_lookups(@scene(), @looked_up, action, action.fields.size)
  claim if @are_whole() { is_routine(@scene(), @spans[(old @spans).size..], action) }

  spec scene = @scene()
  spec first = @spans.size
  var last_home = -1
  for k, id in action.fields {
    invariant (old @spans).is_prefix_of(@spans) and lists_lookups(scene, @looked_up, action, k)
    invariant last_home < 0 or @spans.size > first
    invariant if @are_whole() {
      is_under_way(scene, @spans[first..], action, k, false, last_home)
    }

    home = @placed.homes[id]
    prove home == scene.home_of(action, k)
    spec so_far = @spans[first..]
    if @indexes[home] is some(index) and not @looked_up.has(home) {
      prove reads_index(scene, action, k)
      @looked_up.push(home)
      if @only.has(index) {
        @spans.push(Span { column: index, indexed_part: none, is_write: false })
        prove @spans[first..] == so_far + [@spans[@spans.size - 1]]
        proof if @are_whole() {
          index_is_added(scene, so_far, @spans[@spans.size - 1], action, k)
        }

        last_home = -1
      }
    } else {
      prove not reads_index(scene, action, k)
    }

    whole = @placed.columns[id]
    column = if action.pieces.get(k) is some(piece) { whole.narrowed_to(piece) } else { whole }
    if not @only.has(column) { continue }
    indexed_part: Size? = if @indexes[home] is none { none } else { home }
    span = Span { column, indexed_part, is_write: action.is_write }
    spec before = @spans[first..]
    prove if @are_whole() { is_under_way(scene, before, action, k, true, last_home) }
    prove if @are_whole() {
      is_field_span(scene, span, action, k) and are_in_memory([span], scene.placed)
    }

    if last_home == home and extend(edit @spans[@spans.size - 1].column, column, 1 << @line_shift) {
      prove @spans[first..] == before[..before.size - 1] + [@spans[@spans.size - 1]]
      proof if @are_whole() {
        field_is_joined(scene, before, @spans[@spans.size - 1], span, action, k)
      }
    } else {
      @spans.push(span)
      prove @spans[first..] == before + [span]
      proof if @are_whole() { field_is_added(scene, before, span, action, k) }
    }

    last_home = home
  }
}

// Joins the next bytes of the same row to a span, if that can't change the counts. A gap that's
// shorter than a line has no line of its own, and touching a line twice running does nothing more
// than touching it once.
inline fn extend(edit span: Column, next: Column, line_bytes: Int) -> Bool {
  gap = next.start - (span.start + span.size)
  if not (0 <= gap < line_bytes) { return false }
  span.size += gap + next.size
  true
}

// Returns the first line that a step touches in a span, and the one after its last.
pub inline fn Routines.lines_of(self, span: Span, instance: u32) -> (Int, Int) {
  claim sweep_bounds(@scene(), span, instance, result.0, result.1 - 1)

  row = if span.indexed_part is some(at) {
    @placed.rows[at].row_of(@slots.slot_of(instance))
  } else {
    Int(instance)
  }

  start = span.column.start + row * span.column.stride
  (start >> @line_shift, ((start + span.column.size - 1) >> @line_shift) + 1)
}
