// Replays a trace against the cache model, and prices what it counts.
import ./cache { Caches, Geometry }
import ./division { Division }
import ./layout { Layout }
import ./record { Record }
import ./routines { Addresses, Routine, Routines, everywhere }
import ./segment { Segment }
import ./trace { Trace }
import ./vector_replay { VectorReplay }

const steps_at_once = 512

// In units of one access that hits the cache.
pub type Price = u32

pub data Machine { geometry: Geometry, fetch_price: Price, invalidation_price: Price }

pub data Counts { accesses: Int, index_reads: Int, fetches: Int, invalidations: Int }

// A division, with the counts from its replay.
pub data Outcome { divided: Division, counts: Counts }

pub fn Machine.cost(self, counts: Counts) -> i128 {
  i128(counts.accesses)
    + i128(counts.index_reads)
    + i128(counts.fetches) * @fetch_price
    + i128(counts.invalidations) * @invalidation_price
}

// Replays the whole trace, starting with empty caches. The division has to be free of flaws.
pub fn replay(declared: Record, traced: Trace, machine: Machine, divided: Division) -> Counts {
  placed = Layout(declared, traced, divided, machine.geometry.line_bytes)
  Replay(placed, machine.geometry, traced).run_all(traced.segments)
}

// A replay that's under way.
pub type Replay { model: Model, compiled: Routines, accesses: Int = 0 }

// Only the arrays in `only` will be touched.
pub fn Replay.new(
  placed: Layout,
  geometry: Geometry,
  traced: Trace,
  only: Addresses = everywhere,
) -> Replay {
  Replay {
    model: Model(placed, geometry, traced.thread_names.size, only),
    compiled: Routines(placed, traced.slots, geometry.line_bytes, only),
  }
}

fn Replay.run_all(take self, segments: [Segment]) -> Counts {
  for piece in segments {
    @begin(piece)
    @run(piece, 0, piece.step_count)
  }

  @counts()
}

// Gets ready for a segment, and counts all of its accesses and index reads.
pub fn Replay.begin(edit self, piece: Segment) {
  @accesses += piece.accesses
  @compiled.clear()
  match edit @model {
    :vector(fast) => fast.begin(piece, edit @compiled)
    :general(_, by_action) => {
      by_action.clear()
      for id, repeats in piece.repeats {
        by_action.push(@compiled.add(piece.actions.at(id), repeats))
      }
    }
  }
}

// Takes the segment that was begun last, and replays its steps from `from` up to `to`.
pub fn Replay.run(edit self, piece: Segment, from: Int, to: Int) {
  var instances = [u32(0); steps_at_once], actions = [u32(0); steps_at_once]
  for first in from..to by steps_at_once {
    count = min(steps_at_once, to - first)
    piece.unpack(first, edit instances[..count], edit actions[..count])
    @run_steps(instances[..count], actions[..count])
  }
}

// The same for only some steps, which `chosen` has as Segment.unpack_chosen takes them.
pub fn Replay.run_chosen(edit self, piece: Segment, from: Int, chosen: [u64]) {
  var instances = [u32(0); 2 * steps_at_once], actions = [u32(0); 2 * steps_at_once], first = from
  for words in chosen.chunks(instances.size / 64) {
    count = piece.unpack_chosen(first, words, edit instances, edit actions)
    @run_steps(instances[..count], actions[..count])
    first += instances.size
  }
}

fn Replay.run_steps(edit self, instances: [u32], actions: [u32]) {
  match edit @model {
    :vector(fast) => fast.run(@compiled, instances, actions, proof_only(none))
    :general(caches, by_action) => for at, instance in instances {
      run_routine(edit caches, @compiled, by_action[actions[at]], instance)
    }
  }
}

inline fn run_routine(edit caches: Caches, compiled: Routines, routine: Routine, instance: u32) {
  for span in compiled.spans_of(routine) {
    (first, end) = compiled.lines_of(span, instance)
    for line in first..end { caches.touch(routine.thread, line, span.is_write) }
  }
}

pub fn Replay.counts(self) -> Counts {
  (fetches, invalidations) = match @model {
    :vector(fast) => (fast.caches.fetches, fast.caches.invalidations)
    :general(caches, _) => (caches.fetches, caches.invalidations)
  }

  Counts { accesses: @accesses, index_reads: @compiled.index_reads, fetches, invalidations }
}

// The two give the same counts. The vector one is several times as fast, but has limits.
type Model = vector(VectorReplay) | general(Caches, by_action: List<Routine>)

fn Model.new(placed: Layout, geometry: Geometry, thread_count: Size, only: Addresses) -> Model {
  match take VectorReplay.of(placed, geometry, thread_count, only) {
    some(fast) => :vector(fast)
    none => :general(Caches(geometry, thread_count), [])
  }
}
