// Replays a trace against the cache model, and prices what it counts.
import ./cache { Caches, Geometry }
import ./division { Division }
import ./layout { Column, Layout }
import ./record { Record }
import ./segment { Action, Segment }
import ./slots { Slots }
import ./trace { Trace }

// In units of one access that hits the cache.
pub type Price = u32

pub data Machine { geometry: Geometry, fetch_price: Price, invalidation_price: Price }

pub data Counts { accesses: Int, index_reads: Int, fetches: Int, invalidations: Int }

// A division, with the counts from its replay.
pub data Outcome { divided: Division, counts: Counts }

pub fn Machine.cost(self, counts: Counts) -> i128 {
  i128(counts.accesses)
    + i128(counts.index_reads)
    + i128(counts.fetches) * @fetch_price
    + i128(counts.invalidations) * @invalidation_price
}

// Replays the whole trace, starting with empty caches. The division has to be free of flaws.
pub fn replay(declared: Record, traced: Trace, machine: Machine, divided: Division) -> Counts {
  placed = Layout(declared, traced, divided, machine.geometry.line_bytes)
  run(placed, Caches(machine.geometry, traced.thread_names.size), traced.slots, traced.segments)
}

// Consecutive bytes that an action touches. They're in the instance's own row, unless they belong
// to an indexed part.
data Span { column: Column, indexed_part: Size?, is_write: Bool }

// An action, with its fields turned into spans, so that the replay's loop looks nothing up.
data Routine { first_span: Size, end_span: Size, thread: Size, accesses: Int, index_reads: Int }

pub fn run(placed: Layout, take caches: Caches, slots: Slots, segments: [Segment]) -> Counts {
  var spans = List<Span>(), accesses = 0, index_reads = 0
  line_bytes = caches.geometry.line_bytes
  line_shift = line_bytes.trailing_zeros()
  for piece in segments {
    spans.clear()
    routines = List.filled_by(
      piece.actions.count(),
      id => compile(placed, piece.actions.at(id), line_bytes, edit spans),
    )
    piece.all_steps(step => {
      routine = routines[step.action]
      accesses += routine.accesses
      index_reads += routine.index_reads
      for span in spans[routine.first_span..routine.end_span] {
        row = if span.indexed_part is some(at) {
          placed.rows[at].row_of(slots.slot_of(step.instance))
        } else {
          Int(step.instance)
        }

        start = span.column.start + row * span.column.stride
        for line in (start >> line_shift)..=((start + span.column.size - 1) >> line_shift) {
          caches.touch(routine.thread, line, span.is_write)
        }
      }
    })
  }

  Counts { accesses, index_reads, fetches: caches.fetches, invalidations: caches.invalidations }
}

// An action reads a part's index once, just before its first field in that part.
fn compile(placed: Layout, action: Action, line_bytes: Int, edit spans: List<Span>) -> Routine {
  first_span = spans.size
  var looked_up = List<Size>(), last_home: Size? = none
  for id in action.fields {
    home = placed.homes[id]
    if placed.indexes.get(home) is some(index) and not looked_up.has(home) {
      looked_up.push(home)
      spans.push(Span { column: index, indexed_part: none, is_write: false })
    }

    column = placed.columns[id]
    if last_home != home or not extend(edit spans[spans.size - 1].column, column, line_bytes) {
      indexed_part: Size? = if placed.indexes.has(home) { home } else { none }
      spans.push(Span { column, indexed_part, is_write: action.is_write })
    }

    last_home = home
  }

  Routine {
    first_span,
    end_span: spans.size,
    thread: action.thread,
    accesses: action.fields.size,
    index_reads: looked_up.size,
  }
}

// Joins the next field of the same row to a span, if that can't change the counts. A gap that's
// shorter than a line has no line of its own, and touching a line twice running does nothing more
// than touching it once.
fn extend(edit span: Column, next: Column, line_bytes: Int) -> Bool {
  gap = next.start - (span.start + span.size)
  if not (0 <= gap < line_bytes) { return false }
  span.size += gap + next.size
  true
}
