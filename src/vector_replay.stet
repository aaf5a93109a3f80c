// Replays steps against the vector model. A step's lines are worked out side by side, and queued,
// so that no branch depends on how many there are.
import ./cache { Geometry }
import ./cache_rules { Touch, squeezed }
import ./layout { Layout }
import ./probes { FieldProbes, Probes, later_spans_change_nothing }
import ./replay_rules {
  Batch, Scene, index_reads_add_up, index_reads_below, line_of, no_steps_yet, step_is_added, sweep,
}
import ./routines { Region, Routine, Routines, Span, everywhere, routine_touches }
import ./vectors { Vector, bits_of, compare, permute }
import ./segment { Actions, Segment, ThreadId }
import ./vector_cache {
  Shift, VectorCaches, are_touches, has_room, mark, no_line, touch_of, word_keeps_mark,
}

part proofs/vector_replay

const queue_size = 2048

pub type VectorReplay {
  pub readonly caches: VectorCaches,
  byte_shift: Shift,  // from an address to its line
  by_field: List<FieldProbes>,
  probes: List<Probes> = [],  // by action
  queue: Box<[u32; queue_size + 8]>,
}
  claim every each in @probes { each.is_by_one_of(@caches.real_threads) }

// Returns none unless addresses fit in 32 bits, and the vector model can have these caches.
pub fn VectorReplay.of(
  placed: Layout,
  geometry: Geometry,
  thread_count: Size,
  only: Region,
) -> VectorReplay? {
  claim if result is some(made) {
    made.caches.touches == []
      and made.caches.geometry == geometry
      and made.caches.real_threads == thread_count
      and if only == everywhere and placed.is_complete() { made.suits(placed, geometry.line_bytes) }
  }

  if placed.end > u32.max_value() { return none }
  VectorReplay {
    caches: try VectorCaches.of(geometry, thread_count, placed.end.ceil_div(geometry.line_bytes)),
    byte_shift: geometry.line_bytes.trailing_zeros(),
    by_field: probes.of_fields(placed, geometry.line_bytes, only),
    queue: Box.of([u32(0); queue_size + 8]),
  }
}

// It leaves out none of this layout, all of whose addresses and lines fit in a u32.
pub spec fn VectorReplay.suits(self, placed: Layout, line_bytes: Int) -> Bool {
  all_fit(placed.end, line_bytes, @byte_shift, @caches.line_shift, @caches.real_threads)
    and probes.describe(@by_field, placed, line_bytes)
}

pub spec fn VectorReplay.is_whole(self, compiled: Routines) -> Bool {
  compiled.are_whole() and @suits(compiled.scene().placed, compiled.scene().line_bytes)
}

// It has probes for just these actions.
pub spec fn VectorReplay.is_ready(self, compiled: Routines, actions: Actions) -> Bool {
  @probes.size == actions.count()
    and are_ready(@probes, compiled.scene(), compiled.all_spans(), actions)
}

// Gets ready for a segment. Only the actions that need it are given routines.
pub simd fn VectorReplay.begin(edit self, segment: Segment, edit compiled: Routines) {
  claim compiled.is_like(old compiled) and @caches == old @caches
  claim if (old self).is_whole(old compiled) {
    @is_whole(compiled)
      and @is_ready(compiled, segment.actions)
      and compiled.index_reads
        == old compiled.index_reads
          + index_reads_below(compiled.scene(), segment, segment.actions.count())
  }

  spec whole: Scene? = if @is_whole(compiled) { compiled.scene() } else { none }
  @probes.clear()
  @probes.reserve(segment.repeats.size)
  for id, repeats in segment.repeats {
    invariant compiled.is_like(old compiled)
      and every each in @probes { each.is_by_one_of(@caches.real_threads) }
    invariant @probes.size == id
    invariant if whole is some(scene) {
      are_ready(@probes, scene, compiled.all_spans(), segment.actions)
        and compiled.index_reads == old compiled.index_reads + index_reads_below(scene, segment, id)
    }

    action = segment.actions.at(id)
    if action.thread >= @caches.real_threads { panic("every thread has a cache") }
    spec earlier = compiled.all_spans()
    @probes.push(Probes {})
    edit added = @probes[id]
    if not added.fill_from_fields(action, @by_field, proof_only(whole)) {
      added.fill_from_spans(action, compiled.add(action, repeats), compiled, 1 << @byte_shift)
    } else {
      proof if whole is some(scene) {
        later_spans_change_nothing(added, scene, [], earlier, action)
      }
    }

    proof if whole is some(scene) { index_reads_add_up(scene, segment, id) }
  }
}

// Step n is action `actions[n]` on `instances[n]`. The batch is given if nothing is left out.
pub fn VectorReplay.run(
  edit self,
  compiled: Routines,
  instances: [u32],
  actions: [u32],
  whole: ProofOnly<Batch?>,
) {
  require instances.size == actions.size
  proved require if whole is some(batch) {
    identical(batch.scene, compiled.scene())
      and batch.is_given_as(instances, actions)
      and @is_whole(compiled)
      and @is_ready(compiled, batch.actions)
  }

  claim @is_like(old self)
  claim if whole is some(batch) {
    batch.leads(old @caches.touches, @caches.touches, actions.size)
  }

  var next = 0, queued: Size = 0
  proof if whole is some(batch) { no_steps_yet(batch, @caches.touches) }
  prove if whole is some(batch) { regular_are_ready(@probes, batch) }
  while next < actions.size {
    invariant @has_queued(queued) and @is_like(old self) and 0 <= next <= actions.size
    invariant if whole is some(batch) {
      batch.leads(old @caches.touches, @with_queue(queued), next)
    }

    spec waiting = decoded(@queue[..queued], @caches.line_shift)
    taken = queue_regular(
      instances[next..],
      actions[next..],
      @probes,
      @byte_shift,
      @caches.line_shift,
      edit @queue,
      edit queued,
      proof_only(@caches.real_threads),
      proof_only(if whole is some(batch) { some(batch.between(next, actions.size)) } else { none }),
    )
    proof if whole is some(batch) {
      replay_rules.history_is_kept(
        batch.between(next, actions.size),
        @caches.touches,
        waiting,
        decoded(@queue[..queued], @caches.line_shift),
        taken,
      )
      replay_rules.steps_are_added(
        batch,
        old @caches.touches,
        @caches.touches + waiting,
        @with_queue(queued),
        next,
        actions.size,
        taken,
      )
    }

    next += taken
    if next < actions.size and not @probes[actions[next]].is_regular {
      routine = @probes[actions[next]].routine
      spec before = @with_queue(queued)
      @queue_irregular(compiled, routine, instances[next], edit queued)
      proof if whole is some(batch) {
        prove compiled.has(routine, batch.actions.at(actions[next]))
        added = compiled.touches_of(routine, instances[next])
        step_is_added(batch, old @caches.touches, before, added, @with_queue(queued), next)
      }

      next += 1
    }

    if queued > queue_size { @flush(edit queued) }
  }

  @flush(edit queued)
}

inline fn VectorReplay.flush(edit self, edit queued: Size) {
  proved require @has_queued(queued)
  claim @is_like(old self) and queued == 0
  claim @with_queue(0) == @caches.touches and @caches.touches == (old self).with_queue(old queued)

  @caches.touch_all(@queue[..queued])
  queued = 0
}

fn VectorReplay.queue_irregular(
  edit self,
  compiled: Routines,
  routine: Routine,
  instance: u32,
  edit queued: Size,
) {
  proved require @has_queued(queued), routine.thread < @caches.real_threads
  claim @has_queued(queued) and @is_like(old self)
  claim @with_queue(queued)
    == (old self).with_queue(old queued) + compiled.touches_of(routine, instance)

  spec start = @with_queue(queued)
  spans = compiled.spans_of(routine)
  for at, span in spans {
    invariant @has_queued(queued) and @is_like(old self)
    invariant @with_queue(queued)
      == start + routine_touches(compiled.scene(), spans[..at], routine.thread, instance)

    spec before = @with_queue(queued)
    (first, end) = compiled.lines_of(span, instance)
    for line in first..end {
      invariant @has_queued(queued) and @is_like(old self)
      invariant @with_queue(queued)
        == before + sweep(routine.thread, span.is_write, first, line - 1)

      @queue_one(routine.thread, line, span.is_write, edit queued)
    }

    prove spans[..at + 1][..at] == spans[..at]
  }
}

inline fn VectorReplay.queue_one(
  edit self,
  thread: ThreadId,
  line: Int,
  is_write: Bool,
  edit queued: Size,
) {
  proved require @has_queued(queued), thread < @caches.real_threads
  claim @has_queued(queued) and @is_like(old self)
  claim @with_queue(queued)
    == (old self).with_queue(old queued) + [Touch { thread, line, is_write }]

  if queued > queue_size { @flush(edit queued) }
  @queue[queued] = u32(line << @caches.line_shift) | mark(thread, is_write)
  prove 0 <= line < 1 << (32 - @caches.line_shift)
    and u32(line) <<% @caches.line_shift == line << @caches.line_shift

  proof word_keeps_mark(u32(line), mark(thread, is_write), @caches.line_shift, @caches.real_threads)
  queued += 1
}

// Queues the touches of steps until one isn't regular or the queue is full, and returns how many
// steps it took.
simd fn queue_regular(
  instances: [u32],
  actions: [u32],
  all_probes: [Probes],
  byte_shift: Shift,
  line_shift: Shift,
  edit queue: [u32; queue_size + 8],
  edit queued: Size,
  thread_count: ProofOnly<Size>,
  whole: ProofOnly<Batch?>,
) -> Size {
  require instances.size == actions.size
  proved require has_room(line_shift, thread_count, 0),
    every each in all_probes { each.is_by_one_of(thread_count) }
  proved require queued <= queue.size, are_touches(queue[..queued], line_shift, thread_count)
  proved require if whole is some(batch) {
    batch.is_given_as(instances, actions)
      and regular_are_ready(all_probes, batch)
      and all_fit(
        batch.scene.placed.end, batch.scene.line_bytes, byte_shift, line_shift, thread_count,
      )
  }

  claim result <= instances.size
    and queued <= queue.size
    and are_touches(queue[..queued], line_shift, thread_count)
  claim if whole is some(batch) {
    batch.leads(
      decoded((old queue)[..old queued], line_shift),
      decoded(queue[..queued], line_shift),
      result,
    )
  }

  spec start = decoded(queue[..queued], line_shift)
  proof if whole is some(batch) { no_steps_yet(batch, start) }
  var earlier = [no_line; 8]
  for at in 0..instances.size {
    invariant queued <= queue.size and are_touches(queue[..queued], line_shift, thread_count)
    invariant earlier[7] == no_line or queue[..queued].last() == earlier[7]
    invariant if whole is some(batch) {
      batch.leads(start, decoded(queue[..queued], line_shift), at)
    }

    lanes = all_probes[actions[at]]
    if queued > queue_size or not lanes.is_regular { return at }

    // Vectors can't test for overflow, so words_are_the_step proves that there's none.
    var touches = [u32(0); 8]
    for k in 0..8 {
      address = lanes.starts[k] +% lanes.strides[k] *% instances[at]
      touches[k] = ((address >> byte_shift) <<% line_shift) | lanes.marks[k]
    }

    prove every k in 0..8 {
      touches[k] == word_at(lanes, k, instances[at], byte_shift, line_shift)
    }

    prove every k in 0..8 {
      touch_of(touches[k], line_shift).thread < thread_count and touches[k] != no_line
    } by {
      word_keeps_mark(
        (lanes.starts[k] +% lanes.strides[k] *% instances[at]) >> byte_shift,
        lanes.marks[k],
        line_shift,
        thread_count,
      )
    }

    spec before = queue[..queued]
    repeats = find_repeats(touches, edit earlier, proof_only(before))
    queued += vectors.pack(touches, repeats, edit queue, queued)
    proof dropping_repeats_is_safe(before, touches, repeats, 8, line_shift)
    proof if whole is some(batch) {
      words_are_the_step(batch, at, lanes, touches, byte_shift, line_shift, thread_count)
      step_is_added(
        batch,
        start,
        decoded(before, line_shift),
        decoded(touches, line_shift),
        decoded(queue[..queued], line_shift),
        at,
      )
    }
  }

  instances.size
}

// Touching a line twice running does nothing more than touching it once. The first lane follows the
// last step's last.
inline fn find_repeats(touches: Vector, edit earlier: Vector, queued: ProofOnly<[u32]>) -> u32 {
  proved require touches[0] != no_line, earlier[7] == no_line or queued.last() == earlier[7]
  claim earlier == touches and marks_repeats(result, touches, queued)

  for k in 0..8 {
    earlier[k] = if k == 7 { earlier[k] } else { touches[k] }
  }

  same = compare(touches, permute(earlier, [7, 0, 1, 2, 3, 4, 5, 6]))
  proof vectors.top_bits_are_lanes(same)
  earlier = copy touches
  bits_of(same)
}
