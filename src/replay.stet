// Replays a trace against the cache model, and prices what it counts.
import ./cache { Caches, Geometry }
import ./division { Division }
import ./layout { Layout }
import ./record { Record }
import ./routines { Routines }
import ./segment { Segment }
import ./trace { Trace }
import ./vector_replay { VectorReplay }

// In units of one access that hits the cache.
pub type Price = u32

pub data Machine { geometry: Geometry, fetch_price: Price, invalidation_price: Price }

pub data Counts { accesses: Int, index_reads: Int, fetches: Int, invalidations: Int }

// A division, with the counts from its replay.
pub data Outcome { divided: Division, counts: Counts }

pub fn Machine.cost(self, counts: Counts) -> i128 {
  i128(counts.accesses)
    + i128(counts.index_reads)
    + i128(counts.fetches) * @fetch_price
    + i128(counts.invalidations) * @invalidation_price
}

// Replays the whole trace, starting with empty caches. The division has to be free of flaws.
pub fn replay(declared: Record, traced: Trace, machine: Machine, divided: Division) -> Counts {
  placed = Layout(declared, traced, divided, machine.geometry.line_bytes)
  Replay(placed, machine.geometry, traced).run_all(traced.segments)
}

// A replay that's under way.
pub type Replay { model: Model, compiled: Routines }

pub fn Replay.new(placed: Layout, geometry: Geometry, traced: Trace) -> Replay {
  Replay {
    model: Model(placed, geometry, traced.thread_names.size),
    compiled: Routines(placed, traced.slots, geometry.line_bytes),
  }
}

fn Replay.run_all(take self, segments: [Segment]) -> Counts {
  for piece in segments {
    @begin(piece)
    @run(piece, 0, piece.step_count)
  }

  @counts()
}

// Gets ready for a segment, and counts all of its accesses and index reads.
pub fn Replay.begin(edit self, piece: Segment) {
  @compiled.compile(piece)
  if edit @model is :vector(fast) { fast.prepare(@compiled) }
}

// Takes the segment that was begun last, and replays its steps from `from` up to `to`.
pub fn Replay.run(edit self, piece: Segment, from: Int, to: Int) {
  match edit @model {
    :vector(fast) => fast.run(@compiled, piece, from, to)
    :general(caches) => piece.each_step(from, to, step => {
      @compiled.each_touch(step, (thread, line, is_write) => caches.touch(thread, line, is_write))
    })
  }
}

pub fn Replay.counts(self) -> Counts {
  (fetches, invalidations) = match @model {
    :vector(fast) => (fast.caches.fetches, fast.caches.invalidations)
    :general(caches) => (caches.fetches, caches.invalidations)
  }

  Counts {
    accesses: @compiled.accesses,
    index_reads: @compiled.index_reads,
    fetches,
    invalidations,
  }
}

// The two give the same counts. The vector one is several times as fast, but has limits.
type Model = vector(VectorReplay) | general(Caches)

fn Model.new(placed: Layout, geometry: Geometry, thread_count: Size) -> Model {
  match take VectorReplay.of(placed, geometry, thread_count) {
    some(fast) => :vector(fast)
    none => :general(Caches(geometry, thread_count))
  }
}
