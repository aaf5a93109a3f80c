// Why the queue has the touches of the steps, and none of its arithmetic wraps.
part of vector_replay

spec fn decoded(words: [u32], line_shift: Shift) -> [Touch] {
  words.map(word => touch_of(word, line_shift))
}

spec fn VectorReplay.has_queued(self, queued: Int) -> Bool {
  0 <= queued <= queue_size + 8
    and are_touches(@queue[..queued], @caches.line_shift, @caches.real_threads)
}

// The touches that have been made, and then those that are waiting.
spec fn VectorReplay.with_queue(self, queued: Int) -> [Touch] {
  @caches.touches + decoded(@queue[..queued.clamp(0, queue_size + 8)], @caches.line_shift)
}

// Only the caches' contents and the queue differ.
pub spec fn VectorReplay.is_like(self, other: VectorReplay) -> Bool {
  @caches.geometry == other.caches.geometry
    and @caches.real_threads == other.caches.real_threads
    and @caches.line_shift == other.caches.line_shift
    and @byte_shift == other.byte_shift
    and @by_field == other.by_field
    and @probes == other.probes
}

spec fn are_ready(all: [Probes], scene: Scene, spans: [Span], actions: Actions) -> Bool {
  all.size <= actions.count()
    and every id, each in all { each.are_for(scene, spans, actions.at(id)) }
}

spec fn regular_are_ready(all: [Probes], batch: Batch) -> Bool {
  all.size == batch.actions.count() and every id, each in all {
    if each.is_regular {
      probes.act_as(batch.scene, each.lanes(), batch.actions.at(id))
        and probes.stay_inside(each.lanes(), batch.scene.placed)
    }
  }
}

// Every address before the end, and every line of them with its thread, fits in a u32.
spec fn all_fit(
  end: Int,
  line_bytes: Int,
  byte_shift: Shift,
  line_shift: Shift,
  thread_count: Int,
) -> Bool {
  line_bytes == 1 << byte_shift
    and end <= u32.max_value()
    and has_room(line_shift, thread_count, end.ceil_div(line_bytes))
}

// What queue_regular works out for a lane.
spec fn word_at(lanes: Probes, k: Int, instance: u32, byte_shift: Shift, line_shift: Shift) -> u32 {
  if not (0 <= k < 8) { return 0 }
  (((lanes.starts[k] +% lanes.strides[k] *% instance) >> byte_shift) <<% line_shift)
    | lanes.marks[k]
}

proof fn line_fits(address: u32, end: Int, byte_shift: Shift) {
  require address < end
  claim address >> byte_shift == line_of(address, 1 << byte_shift) < end.ceil_div(1 << byte_shift)
}

proof fn words_are_the_step(
  batch: Batch,
  at: Int,
  lanes: Probes,
  words: Vector,
  byte_shift: Shift,
  line_shift: Shift,
  thread_count: Int,
) {
  require 0 <= at < batch.steps.size, batch.steps[at].action < batch.actions.count()
  require batch.steps[at].instance < batch.scene.placed.instance_count
  require all_fit(
    batch.scene.placed.end, batch.scene.line_bytes, byte_shift, line_shift, thread_count,
  )
  require lanes.is_regular,
    lanes.is_by_one_of(thread_count),
    probes.stay_inside(lanes.lanes(), batch.scene.placed)
  require probes.act_as(batch.scene, lanes.lanes(), batch.actions.at(batch.steps[at].action))
  require every k in 0..8 {
    words[k] == word_at(lanes, k, batch.steps[at].instance, byte_shift, line_shift)
  }

  claim batch.has_step(at, decoded(words, line_shift))

  (instance, placed) = (batch.steps[at].instance, batch.scene.placed)
  prove every k in 0..8 {
    touch_of(words[k], line_shift) == lanes.lanes()[k].touch(instance, batch.scene.line_bytes)
  } by {
    address = lanes.starts[k] +% lanes.strides[k] *% instance
    line_fits(address, placed.end, byte_shift)
    word_keeps_mark(address >> byte_shift, lanes.marks[k], line_shift, thread_count)
  }

  prove decoded(words, line_shift)
    == probes.lane_touches(lanes.lanes(), instance, batch.scene.line_bytes)
}

// A lane is dropped only if it's the same as the word before it, which may be the queue's last.
spec fn marks_repeats(repeats: Int, words: Vector, queued: [u32]) -> Bool {
  every k in 0..8 {
    if vectors.is_dropped(repeats, k) {
      if k == 0 { queued.last() == words[0] } else { words[k - 1] == words[k] }
    }
  }
}

proof fn dropping_repeats_is_safe(
  queued: [u32],
  words: Vector,
  repeats: Int,
  count: Int,
  line_shift: Shift,
) {
  require marks_repeats(repeats, words, queued), 0 <= count <= 8
  claim squeezed(decoded(queued + vectors.kept(words, repeats, count), line_shift))
    == squeezed(decoded(queued, line_shift) + decoded(words[..count], line_shift))
  claim (queued + vectors.kept(words, repeats, count)).last() == (queued + words[..count]).last()

  if count == 0 { return }
  dropping_repeats_is_safe(queued, words, repeats, count - 1, line_shift)
  next = touch_of(words[count - 1], line_shift)
  kept = queued + vectors.kept(words, repeats, count - 1)
  all = decoded(queued, line_shift) + decoded(words[..count - 1], line_shift)
  prove decoded(queued, line_shift) + decoded(words[..count], line_shift) == all + [next]
  if vectors.is_dropped(repeats, count - 1) {
    prove queued + vectors.kept(words, repeats, count) == kept
    cache_rules.one_more(all, next)
  } else {
    prove queued + vectors.kept(words, repeats, count) == kept + [words[count - 1]]
    prove decoded(kept + [words[count - 1]], line_shift) == decoded(kept, line_shift) + [next]
    cache_rules.squeezed_join(decoded(kept, line_shift), [next], all, [next])
  }
}
