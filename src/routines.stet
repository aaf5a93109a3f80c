// Turns a segment's actions into spans of bytes, so that a replay's loop looks nothing up.
import ./layout { Column, Layout }
import ./segment { Action, ThreadId }
import ./slots { Slots }

// Consecutive bytes that an action touches. They're in the instance's own row, unless they belong
// to an indexed part.
pub data Span { column: Column, indexed_part: Size?, is_write: Bool }

// One action's spans.
pub data Routine { first_span: Size, end_span: Size, thread: ThreadId }

// Memory from `start` up to `end`.
pub data Addresses { start: Int, end: Int }

pub const everywhere = Addresses { start: 0, end: Int.max_value() }

pub inline fn Addresses.has(self, column: Column) -> Bool { @start <= column.start < @end }

pub type Routines {
  placed: read Layout,
  slots: read Slots,
  line_shift: Int,
  indexes: List<Column?>,  // by part
  only: Addresses,
  spans: List<Span> = [],
  looked_up: List<Size> = [],         // only kept to be used again
  pub readonly index_reads: Int = 0,  // in all the segments so far
}

// The routines leave out any array that isn't in `only`.
pub fn Routines.new(placed: Layout, slots: Slots, line_bytes: Int, only: Addresses) -> Routines {
  indexes = List.filled_by(placed.arrays.size, part => placed.indexes.get(part))
  Routines { placed, slots, line_shift: line_bytes.trailing_zeros(), indexes, only }
}

// Forgets the routines of the last segment.
pub fn Routines.clear(edit self) { @spans.clear() }

// Takes an action that has this many steps.
pub fn Routines.add(edit self, action: Action, repeats: Int) -> Routine {
  first_span = @spans.size
  @looked_up.clear()
  @add_spans(action)
  @index_reads += repeats * @looked_up.size
  Routine { first_span, end_span: @spans.size, thread: action.thread }
}

pub inline fn Routines.spans_of(self, routine: Routine) -> [Span] {
  @spans[routine.first_span..routine.end_span]
}

// An action reads a part's index once, just before its first field in that part.
inline fn Routines.add_spans(edit self, action: Action) {
  var last_home = -1
  for id in action.fields {
    home = @placed.homes[id]
    if @indexes[home] is some(index) and not @looked_up.has(home) {
      @looked_up.push(home)
      if @only.has(index) {
        @spans.push(Span { column: index, indexed_part: none, is_write: false })
        last_home = -1
      }
    }

    column = @placed.columns[id]
    if not @only.has(column) { continue }
    if last_home != home
        or not extend(edit @spans[@spans.size - 1].column, column, 1 << @line_shift) {
      indexed_part: Size? = if @indexes[home] is none { none } else { home }
      @spans.push(Span { column, indexed_part, is_write: action.is_write })
    }

    last_home = home
  }
}

// Joins the next field of the same row to a span, if that can't change the counts. A gap that's
// shorter than a line has no line of its own, and touching a line twice running does nothing more
// than touching it once.
inline fn extend(edit span: Column, next: Column, line_bytes: Int) -> Bool {
  gap = next.start - (span.start + span.size)
  if not (0 <= gap < line_bytes) { return false }
  span.size += gap + next.size
  true
}

// Returns the first line that a step touches in a span, and the one after its last.
pub inline fn Routines.lines_of(self, span: Span, instance: u32) -> (Int, Int) {
  row = if span.indexed_part is some(at) {
    @placed.rows[at].row_of(@slots.slot_of(instance))
  } else {
    Int(instance)
  }

  start = span.column.start + row * span.column.stride
  (start >> @line_shift, ((start + span.column.size - 1) >> @line_shift) + 1)
}
