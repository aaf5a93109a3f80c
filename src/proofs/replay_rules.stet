// Why neighboring bytes can be touched as one span, and index reads counted an action at a time.
part of replay_rules

pub proof fn lines_are_near(a: Int, b: Int, line_bytes: Int) {
  require line_bytes > 0, a <= b
  claim line_of(a, line_bytes) <= line_of(b, line_bytes)
  claim if b <= a + line_bytes { line_of(b, line_bytes) <= line_of(a, line_bytes) + 1 }
  claim if b == a + line_bytes { line_of(b, line_bytes) == line_of(a, line_bytes) + 1 }
}

pub proof fn sweeps_join(thread: Int, is_write: Bool, a: Int, b: Int, c: Int, d: Int) {
  require a <= b <= c <= b + 1, c <= d
  claim squeezed(sweep(thread, is_write, a, b) + sweep(thread, is_write, c, d))
    == squeezed(sweep(thread, is_write, a, d))
  decreases d - c

  last = Touch { thread, line: d, is_write }
  if d == c {
    prove sweep(thread, is_write, c, d) == [last]
    cache_rules.one_more(sweep(thread, is_write, a, b), last)
  } else {
    sweeps_join(thread, is_write, a, b, c, d - 1)
    shorter = sweep(thread, is_write, a, b) + sweep(thread, is_write, c, d - 1)
    squeezed_join(shorter, [last], sweep(thread, is_write, a, d - 1), [last])
    prove shorter + [last] == sweep(thread, is_write, a, b) + sweep(thread, is_write, c, d)
  }
}

// The index reads of the steps whose actions come before this one.
pub spec fn index_reads_below(scene: Scene, piece: Segment, id: Int) -> Int {
  opaque

  claim if id == 0 { result == 0 }
  claim if id == piece.actions.count() { result == index_reads_of(scene, piece) }

  piece.steps().sum(step => if step.action < id {
    step_index_reads(scene, piece.actions, step.action)
  } else {
    0
  })
}

pub proof fn index_reads_add_up(scene: Scene, piece: Segment, id: Int) {
  require 0 <= id < piece.actions.count()
  claim index_reads_below(scene, piece, id + 1)
    == index_reads_below(scene, piece, id)
      + piece.repeats[id] * action_index_reads(
        scene,
        piece.actions.at(id),
        piece.actions.at(id).fields.size,
      )

  segment.sum_adds_action(
    piece.steps(),
    id,
    action => step_index_reads(scene, piece.actions, action),
  )
}
