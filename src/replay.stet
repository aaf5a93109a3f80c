// Replays a trace against the cache model, and prices what it counts.
import ./cache { Caches, Geometry }
import ./division { Division }
import ./layout { Layout }
import ./record { Record }
import ./routines { Routines }
import ./segment { Segment }
import ./trace { Trace }
import ./vector_replay { VectorReplay }

// In units of one access that hits the cache.
pub type Price = u32

pub data Machine { geometry: Geometry, fetch_price: Price, invalidation_price: Price }

pub data Counts { accesses: Int, index_reads: Int, fetches: Int, invalidations: Int }

// A division, with the counts from its replay.
pub data Outcome { divided: Division, counts: Counts }

pub fn Machine.cost(self, counts: Counts) -> i128 {
  i128(counts.accesses)
    + i128(counts.index_reads)
    + i128(counts.fetches) * @fetch_price
    + i128(counts.invalidations) * @invalidation_price
}

// Replays the whole trace, starting with empty caches. The division has to be free of flaws.
pub fn replay(declared: Record, traced: Trace, machine: Machine, divided: Division) -> Counts {
  placed = Layout(declared, traced, divided, machine.geometry.line_bytes)
  run(placed, machine.geometry, traced, traced.segments)
}

// The segments are the trace's own, or a sample of it.
pub fn run(placed: Layout, geometry: Geometry, traced: Trace, segments: [Segment]) -> Counts {
  run_with(
    Model(placed, geometry, traced.thread_names.size),
    Routines(placed, traced.slots, geometry.line_bytes),
    segments,
  )
}

fn run_with(take model: Model, take compiled: Routines, segments: [Segment]) -> Counts {
  for piece in segments {
    compiled.compile(piece)
    model.prepare(compiled)
    model.run(compiled, piece, 0, piece.step_count)
  }

  (fetches, invalidations) = model.counts()
  Counts { accesses: compiled.accesses, index_reads: compiled.index_reads, fetches, invalidations }
}

// The two give the same counts. The vector one is several times as fast, but has limits.
type Model = vector(VectorReplay) | general(Caches)

fn Model.new(placed: Layout, geometry: Geometry, thread_count: Size) -> Model {
  match take VectorReplay.of(placed, geometry, thread_count) {
    some(fast) => :vector(fast)
    none => :general(Caches(geometry, thread_count))
  }
}

fn Model.prepare(edit self, compiled: Routines) {
  if edit self is :vector(fast) { fast.prepare(compiled) }
}

fn Model.run(edit self, compiled: Routines, piece: Segment, from: Int, to: Int) {
  match edit self {
    :vector(fast) => fast.run(compiled, piece, from, to)
    :general(caches) => piece.each_step(from, to, step => {
      compiled.each_touch(step, (thread, line, is_write) => caches.touch(thread, line, is_write))
    })
  }
}

// Returns the fetches and the invalidations so far.
fn Model.counts(self) -> (Int, Int) {
  match self {
    :vector(fast) => (fast.caches.fetches, fast.caches.invalidations)
    :general(caches) => (caches.fetches, caches.invalidations)
  }
}
