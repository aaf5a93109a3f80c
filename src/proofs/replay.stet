// What a replay has done so far, whichever model it has.
part of replay

spec fn Replay.touches(self) -> [Touch] {
  match @model {
    :vector(fast) => fast.caches.touches
    :general(caches, _) => caches.touches
  }
}

spec fn Replay.geometry(self) -> Geometry {
  match @model {
    :vector(fast) => fast.caches.geometry
    :general(caches, _) => caches.geometry()
  }
}

spec fn Replay.thread_count(self) -> Int {
  match @model {
    :vector(fast) => fast.caches.real_threads
    :general(caches, _) => caches.thread_count()
  }
}

// It leaves nothing out, as it would for a floor.
spec fn Replay.is_whole(self) -> Bool {
  match @model {
    :vector(fast) => fast.is_whole(@compiled)
    :general(_, _) => @compiled.are_whole()
  }
}

spec fn Replay.is_ready(self, actions: Actions) -> Bool {
  @is_whole() and match @model {
    :vector(fast) => fast.is_ready(@compiled, actions)
    :general(_, by_action) =>
      by_action.size == actions.count() and are_routines(by_action, @compiled, actions)
  }
}

spec fn are_routines(by_action: [Routine], compiled: Routines, actions: Actions) -> Bool {
  by_action.size <= actions.count()
    and every id, routine in by_action { compiled.has(routine, actions.at(id)) }
}

spec fn Replay.is_like(self, other: Replay) -> Bool {
  identical(@compiled.scene(), other.compiled.scene())
    and @geometry() == other.geometry()
    and @thread_count() == other.thread_count()
}

spec fn Replay.batch(self, segment: Segment) -> Batch {
  Batch { scene: @compiled.scene(), actions: segment.actions, steps: segment.steps() }
}

spec fn Replay.can_run(self, segment: Segment) -> Bool {
  @is_ready(segment.actions) and segment.instance_count <= @compiled.scene().placed.instance_count
}

// It has the counts of these segments.
spec fn Replay.has_played(self, segments: [Segment]) -> Bool {
  scene = @compiled.scene()
  @accesses == accesses_of(segments)
    and @compiled.index_reads == segments.sum(segment => index_reads_of(scene, segment))
    and squeezed(@touches()) == squeezed(trace_touches(scene, segments))
}

proof fn segment_is_added(
  scene: Scene,
  segments: [Segment],
  at: Int,
  before: [Touch],
  after: [Touch],
) {
  require 0 <= at < segments.size,
    squeezed(before) == squeezed(trace_touches(scene, segments[..at]))
  require Batch { scene, actions: segments[at].actions, steps: segments[at].steps() }.leads(
    before,
    after,
    segments[at].steps().size,
  )
  claim squeezed(after) == squeezed(trace_touches(scene, segments[..at + 1]))

  added = replay_rules.step_touches(scene, segments[at].actions, segments[at].steps())
  cache_rules.squeezed_join(before, added, trace_touches(scene, segments[..at]), added)
}
