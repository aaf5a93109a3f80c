// Replays steps against the vector model. A step's lines are worked out side by side, and queued,
// so that no branch depends on how many there are.
import ./cache { Geometry }
import ./layout { Layout }
import ./routines { Routines, Span }
import ./rows { Row, bits_of, compare, permute }
import ./segment { Step }
import ./vector_cache { Shift, VectorCaches, mark, no_line }

const queue_size = 2048

// Up to eight bytes that an action touches, in order, with at least one in each of its lines. Lane
// k is at starts[k] + instance * strides[k], and spare lanes repeat the last. An action that needs
// more, or that touches an indexed part, isn't regular, and goes by its spans. The padding keeps
// the rows from straddling the processor's own lines.
data Probes { starts: Row, strides: Row, marks: Row, is_regular: Bool, padding: [u32; 7] = [0; 7] }

pub type VectorReplay {
  pub readonly caches: VectorCaches,
  byte_shift: Shift,          // from an address to its line
  probes: List<Probes> = [],  // by action
  queue: Box<[u32; queue_size + 8]>,
}

// Returns none unless addresses fit in 32 bits, and the vector model can have these caches.
pub fn VectorReplay.of(placed: Layout, geometry: Geometry, thread_count: Size) -> VectorReplay? {
  if placed.end > u32.max_value() { return none }
  VectorReplay {
    caches: try VectorCaches.of(geometry, thread_count, placed.end.ceil_div(geometry.line_bytes)),
    byte_shift: geometry.line_bytes.trailing_zeros(),
    queue: Box.of([u32(0); queue_size + 8]),
  }
}

// This has to follow each change of the routines.
pub fn VectorReplay.prepare(edit self, compiled: Routines) {
  @probes.clear()
  blank = Probes { starts: [0; 8], strides: [0; 8], marks: [0; 8], is_regular: false }
  @probes.grow_to(compiled.by_action.size, blank)
  for id, routine in compiled.by_action {
    spans = compiled.spans[routine.first_span..routine.end_span]
    @probes[id].fill(spans, routine.thread, 1 << @byte_shift)
  }
}

inline fn Probes.fill(edit self, spans: [Span], thread: Size, line_bytes: Int) {
  if spans.is_empty() { return }
  var count = 0
  for span in spans {
    if span.indexed_part is not none { return }
    layout.Column { start, stride, size } = span.column
    block = span.column.block_bytes(line_bytes)
    last = start + size - 1
    var address = start
    loop {
      if count == 8 { return }
      @starts[count] = u32(address)
      @strides[count] = u32(stride)
      @marks[count] = mark(thread, span.is_write)
      count += 1
      if address ^ last < block { break }
      address = min(address + line_bytes, last)
    }
  }

  var padded = [u32(0); 8]
  for k in 0..8 { padded[k] = min(u32(k), u32(count - 1)) }
  (@starts, @strides, @marks) =
    (permute(@starts, padded), permute(@strides, padded), permute(@marks, padded))
  @is_regular = true
}

// Step n is action `actions[n]` on `instances[n]`.
pub fn VectorReplay.run(edit self, compiled: Routines, instances: [u32], actions: [u32]) {
  require instances.size == actions.size

  var next = 0, queued: Size = 0
  while next < actions.size {
    next += queue_regular(
      instances[next..],
      actions[next..],
      @probes,
      @byte_shift,
      @caches.line_shift,
      edit @queue,
      edit queued,
    )
    if next < actions.size and not @probes[actions[next]].is_regular {
      @queue_irregular(
        compiled,
        Step { instance: instances[next], action: actions[next] },
        edit queued,
      )
      next += 1
    }

    if queued > queue_size { @flush(edit queued) }
  }

  @flush(edit queued)
}

inline fn VectorReplay.flush(edit self, edit queued: Size) {
  @caches.touch_all(@queue[..queued])
  queued = 0
}

fn VectorReplay.queue_irregular(edit self, compiled: Routines, step: Step, edit queued: Size) {
  compiled.each_touch(step, (thread, line, is_write) => {
    if queued > queue_size { @flush(edit queued) }
    @queue[queued] = u32(line << @caches.line_shift) | mark(thread, is_write)
    queued += 1
  })
}

// Queues the touches of steps until one isn't regular or the queue is full, and returns how many
// steps it took.
simd fn queue_regular(
  instances: [u32],
  actions: [u32],
  all_probes: [Probes],
  byte_shift: Shift,
  line_shift: Shift,
  edit queue: [u32; queue_size + 8],
  edit queued: Size,
) -> Size {
  require instances.size == actions.size

  var earlier = [no_line; 8]
  for at in 0..instances.size {
    probes = all_probes[actions[at]]
    if queued > queue_size or not probes.is_regular { return at }

    // Vectors can't test for overflow. VectorReplay.of has checked that every address and line
    // fits.
    var touches = [u32(0); 8]
    for k in 0..8 {
      address = probes.starts[k] +% probes.strides[k] *% instances[at]
      touches[k] = ((address >> byte_shift) <<% line_shift) | probes.marks[k]
    }

    // Touching a line twice running does nothing more than touching it once. The first lane follows
    // the last step's last.
    for k in 0..8 {
      earlier[k] = if k == 7 { earlier[k] } else { touches[k] }
    }

    repeats = bits_of(compare(touches, permute(earlier, [7, 0, 1, 2, 3, 4, 5, 6])))
    earlier = copy touches
    queued += rows.pack(touches, repeats, edit queue, queued)
  }

  instances.size
}
