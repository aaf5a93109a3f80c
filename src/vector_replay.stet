// Replays steps against the vector model. A step's lines are worked out side by side, and queued,
// so that no branch depends on how many there are.
import ./cache { Geometry }
import ./layout { Layout }
import ./probes { FieldProbes, Probes, later_spans_change_nothing }
import ./replay_rules { Scene, index_reads_add_up, index_reads_below }
import ./routines { Addresses, Routine, Routines, Span, everywhere }
import ./rows { bits_of, compare, permute }
import ./segment { Actions, Segment, ThreadId }
import ./vector_cache { Shift, VectorCaches, are_touches, has_room, mark, no_line, word_keeps_mark }

const queue_size = 2048

pub type VectorReplay {
  pub readonly caches: VectorCaches,
  byte_shift: Shift,  // from an address to its line
  by_field: List<FieldProbes>,
  probes: List<Probes> = [],  // by action
  queue: Box<[u32; queue_size + 8]>,
}
  claim every each in @probes { each.is_by_one_of(@caches.real_threads) }

spec fn VectorReplay.has_queued(self, queued: Int) -> Bool {
  0 <= queued <= queue_size + 8
    and are_touches(@queue[..queued], @caches.line_shift, @caches.real_threads)
}

// Returns none unless addresses fit in 32 bits, and the vector model can have these caches.
pub fn VectorReplay.of(
  placed: Layout,
  geometry: Geometry,
  thread_count: Size,
  only: Addresses,
) -> VectorReplay? {
  claim if result is some(made) {
    made.caches.touches == []
      and made.caches.geometry == geometry
      and made.caches.real_threads == thread_count
      and if only == everywhere and placed.is_complete() { made.suits(placed, geometry.line_bytes) }
  }

  if placed.end > u32.max_value() { return none }
  VectorReplay {
    caches: try VectorCaches.of(geometry, thread_count, placed.end.ceil_div(geometry.line_bytes)),
    byte_shift: geometry.line_bytes.trailing_zeros(),
    by_field: probes.of_fields(placed, geometry.line_bytes, only),
    queue: Box.of([u32(0); queue_size + 8]),
  }
}

// It leaves out none of this layout, all of whose addresses and lines fit in a u32.
pub spec fn VectorReplay.suits(self, placed: Layout, line_bytes: Int) -> Bool {
  line_bytes == 1 << @byte_shift
    and placed.end <= u32.max_value()
    and has_room(@caches.line_shift, @caches.real_threads, placed.end.ceil_div(line_bytes))
    and probes.describe(@by_field, placed, line_bytes)
}

pub spec fn VectorReplay.is_whole(self, compiled: Routines) -> Bool {
  compiled.are_whole() and @suits(compiled.scene().placed, compiled.scene().line_bytes)
}

// It has probes for just these actions.
pub spec fn VectorReplay.is_ready(self, compiled: Routines, actions: Actions) -> Bool {
  @probes.size == actions.count()
    and are_ready(@probes, compiled.scene(), compiled.all_spans(), actions)
}

// Gets ready for a segment. Only the actions that need it are given routines.
pub simd fn VectorReplay.begin(edit self, piece: Segment, edit compiled: Routines) {
  claim compiled.is_like(old compiled) and @caches == old @caches
  claim if (old self).is_whole(old compiled) {
    @is_whole(compiled)
      and @is_ready(compiled, piece.actions)
      and compiled.index_reads
        == old compiled.index_reads
          + index_reads_below(compiled.scene(), piece, piece.actions.count())
  }

  spec whole: Scene? = if @is_whole(compiled) { compiled.scene() } else { none }
  @probes.clear()
  @probes.reserve(piece.repeats.size)
  for id, repeats in piece.repeats {
    invariant compiled.is_like(old compiled)
      and every each in @probes { each.is_by_one_of(@caches.real_threads) }
    invariant @probes.size == id
    invariant if whole is some(scene) {
      are_ready(@probes, scene, compiled.all_spans(), piece.actions)
        and compiled.index_reads == old compiled.index_reads + index_reads_below(scene, piece, id)
    }

    action = piece.actions.at(id)
    if action.thread >= @caches.real_threads { panic("every thread has a cache") }
    spec earlier = compiled.all_spans()
    @probes.push(Probes {})
    edit added = @probes[id]
    if not added.fill_from_fields(action, @by_field, proof_only(whole)) {
      added.fill_from_spans(action, compiled.add(action, repeats), compiled, 1 << @byte_shift)
    } else {
      proof if whole is some(scene) {
        later_spans_change_nothing(added, scene, [], earlier, action)
      }
    }

    proof if whole is some(scene) { index_reads_add_up(scene, piece, id) }
    prove every k in 0..id {
      if whole is some(scene) {
        @probes[k].are_for(scene, compiled.all_spans(), piece.actions.at(k))
      }
    } by {
      if whole is some(scene) {
        later_spans_change_nothing(
          @probes[k],
          scene,
          earlier,
          compiled.all_spans(),
          piece.actions.at(k),
        )
      }
    }
  }
}

spec fn are_ready(all: [Probes], scene: Scene, spans: [Span], actions: Actions) -> Bool {
  all.size <= actions.count()
    and every id, each in all { each.are_for(scene, spans, actions.at(id)) }
}

// Step n is action `actions[n]` on `instances[n]`.
pub fn VectorReplay.run(edit self, compiled: Routines, instances: [u32], actions: [u32]) {
  require instances.size == actions.size

  var next = 0, queued: Size = 0
  while next < actions.size {
    invariant @has_queued(queued)

    next += queue_regular(
      instances[next..],
      actions[next..],
      @probes,
      @byte_shift,
      @caches.line_shift,
      edit @queue,
      edit queued,
      proof_only(@caches.real_threads),
    )
    if next < actions.size and not @probes[actions[next]].is_regular {
      @queue_irregular(compiled, @probes[actions[next]].routine, instances[next], edit queued)
      next += 1
    }

    if queued > queue_size { @flush(edit queued) }
  }

  @flush(edit queued)
}

inline fn VectorReplay.flush(edit self, edit queued: Size) {
  proved require @has_queued(queued)

  @caches.touch_all(@queue[..queued])
  queued = 0
}

fn VectorReplay.queue_irregular(
  edit self,
  compiled: Routines,
  routine: Routine,
  instance: u32,
  edit queued: Size,
) {
  proved require @has_queued(queued), routine.thread < @caches.real_threads
  claim @has_queued(queued)

  for span in compiled.spans_of(routine) {
    (first, end) = compiled.lines_of(span, instance)
    for line in first..end { @queue_one(routine.thread, line, span.is_write, edit queued) }
  }
}

inline fn VectorReplay.queue_one(
  edit self,
  thread: ThreadId,
  line: Int,
  is_write: Bool,
  edit queued: Size,
) {
  proved require @has_queued(queued), thread < @caches.real_threads
  claim @has_queued(queued) and @caches.real_threads == old @caches.real_threads

  if queued > queue_size { @flush(edit queued) }
  @queue[queued] = u32(line << @caches.line_shift) | mark(thread, is_write)
  proof word_keeps_mark(u32(line), mark(thread, is_write), @caches.line_shift, @caches.real_threads)
  queued += 1
}

// Queues the touches of steps until one isn't regular or the queue is full, and returns how many
// steps it took.
simd fn queue_regular(
  instances: [u32],
  actions: [u32],
  all_probes: [Probes],
  byte_shift: Shift,
  line_shift: Shift,
  edit queue: [u32; queue_size + 8],
  edit queued: Size,
  thread_count: ProofOnly<Size>,
) -> Size {
  require instances.size == actions.size
  proved require has_room(line_shift, thread_count, 0),
    every each in all_probes { each.is_by_one_of(thread_count) }
  proved require queued <= queue.size, are_touches(queue[..queued], line_shift, thread_count)
  claim queued <= queue.size and are_touches(queue[..queued], line_shift, thread_count)

  var earlier = [no_line; 8]
  for at in 0..instances.size {
    invariant queued <= queue.size and are_touches(queue[..queued], line_shift, thread_count)

    lanes = all_probes[actions[at]]
    if queued > queue_size or not lanes.is_regular { return at }

    // Vectors can't test for overflow. VectorReplay.of has checked that every address and line
    // fits.
    var touches = [u32(0); 8]
    for k in 0..8 {
      address = lanes.starts[k] +% lanes.strides[k] *% instances[at]
      touches[k] = ((address >> byte_shift) <<% line_shift) | lanes.marks[k]
    }

    prove every k in 0..8 {
      vector_cache.touch_of(touches[k], line_shift).thread < thread_count
    }

    // Touching a line twice running does nothing more than touching it once. The first lane follows
    // the last step's last.
    for k in 0..8 {
      earlier[k] = if k == 7 { earlier[k] } else { touches[k] }
    }

    repeats = bits_of(compare(touches, permute(earlier, [7, 0, 1, 2, 3, 4, 5, 6])))
    earlier = copy touches
    queued += rows.pack(touches, repeats, edit queue, queued)
  }

  instances.size
}
