// Replays a trace against the cache model, and prices what it counts.
import ./cache { Caches, Geometry }
import ./cache_rules { Touch, fetches_of, invalidations_of, squeezed }
import ./division { Division, is_sound }
import ./layout { Layout }
import ./record { Record }
import ./replay_rules {
  Batch, Scene, accesses_of, index_reads_below, index_reads_of, no_steps_yet, sweep, trace_touches,
}
import ./routines { Region, Routine, Routines, everywhere, routine_touches }
import ./segment { Actions, Segment }
import ./trace { Trace }
import ./vector_replay { VectorReplay }

part proofs/replay

const steps_at_once = 512

// In units of one access that hits the cache.
pub type Price = u32

pub data Machine { geometry: Geometry, fetch_price: Price, invalidation_price: Price }

pub data Counts { accesses: Int, index_reads: Int, fetches: Int, invalidations: Int }

// A division, with the counts from its replay.
pub data Outcome { divided: Division, counts: Counts }

pub fn Machine.cost(self, counts: Counts) -> i128 {
  i128(counts.accesses)
    + i128(counts.index_reads)
    + i128(counts.fetches) * @fetch_price
    + i128(counts.invalidations) * @invalidation_price
}

// Replays the whole trace, starting with empty caches. The division has to be free of flaws.
pub fn replay(declared: Record, traced: Trace, machine: Machine, divided: Division) -> Counts {
  claim if is_sound(divided, declared) {
    line_bytes = machine.geometry.line_bytes
    scene = Scene {
      placed: Layout(declared, traced, divided, line_bytes),
      slots: traced.slots,
      line_bytes,
    }

    follows_rules(result, scene, traced.segments, machine.geometry, traced.thread_names.size)
  }

  placed = Layout(declared, traced, divided, machine.geometry.line_bytes)
  Replay(placed, machine.geometry, traced).run_all(traced.segments)
}

// These are the counts that README.md's model gives.
pub spec fn follows_rules(
  counts: Counts,
  scene: Scene,
  segments: [Segment],
  geometry: Geometry,
  thread_count: Int,
) -> Bool {
  touches = trace_touches(scene, segments)
  counts.accesses == accesses_of(segments)
    and counts.index_reads == segments.sum(segment => index_reads_of(scene, segment))
    and counts.fetches == fetches_of(touches, geometry)
    and counts.invalidations == invalidations_of(touches, geometry, thread_count)
}

// A replay that's under way.
pub type Replay { model: Model, compiled: Routines, accesses: Int = 0 }

// Only the arrays in `only` will be touched.
pub fn Replay.new(
  placed: Layout,
  geometry: Geometry,
  traced: Trace,
  only: Region = everywhere,
) -> Replay {
  claim identical(result.compiled.scene(), Scene {
    placed,
    slots: traced.slots,
    line_bytes: geometry.line_bytes,
  })

  claim result.geometry() == geometry
    and result.thread_count() == traced.thread_names.size
    and result.has_played([])
  claim if only == everywhere and placed.is_complete() { result.is_whole() }

  Replay {
    model: Model(placed, geometry, traced.thread_names.size, only),
    compiled: Routines(placed, traced.slots, geometry.line_bytes, only),
  }
}

fn Replay.run_all(take self, segments: [Segment]) -> Counts {
  claim if (old self).is_whole() and (old self).has_played([]) and every segment in segments {
    segment.instance_count <= (old self).compiled.scene().placed.instance_count
  } {
    follows_rules(
      result,
      (old self).compiled.scene(),
      segments,
      (old self).geometry(),
      (old self).thread_count(),
    )
  }

  spec scene = @compiled.scene()
  spec is_exact = @is_whole()
    and @has_played([])
    and every segment in segments { segment.instance_count <= scene.placed.instance_count }
  for at, segment in segments {
    invariant @is_like(old self)
    invariant if is_exact { @is_whole() and @has_played(segments[..at]) }

    spec before = @touches()
    @begin(segment)
    @run(segment, 0, segment.step_count)
    proof if is_exact {
      prove segment.steps()[0..segment.step_count] == segment.steps()
      segment_is_added(scene, segments, at, before, @touches())
    }
  }

  proof cache_rules.squeezing_keeps_counts(@touches(), @geometry(), @thread_count())
  proof cache_rules.squeezing_keeps_counts(
    trace_touches(scene, segments),
    @geometry(),
    @thread_count(),
  )
  @counts()
}

// Gets ready for a segment, and counts all of its accesses and index reads.
pub fn Replay.begin(edit self, segment: Segment) {
  claim @is_like(old self)
    and @touches() == (old self).touches()
    and @accesses == old @accesses + segment.accesses
  claim if (old self).is_whole() {
    @is_ready(segment.actions)
      and @compiled.index_reads
        == old @compiled.index_reads + index_reads_of(@compiled.scene(), segment)
  }

  @accesses += segment.accesses
  @compiled.clear()
  match edit @model {
    :vector(fast) => fast.begin(segment, edit @compiled)
    :general(_, by_action) => add_routines(edit by_action, edit @compiled, segment)
  }
}

fn add_routines(edit by_action: List<Routine>, edit compiled: Routines, segment: Segment) {
  claim compiled.is_like(old compiled) and by_action.size == segment.actions.count()
  claim compiled.index_reads == old compiled.index_reads + index_reads_of(compiled.scene(), segment)
  claim if compiled.are_whole() { are_routines(by_action, compiled, segment.actions) }

  by_action.clear()
  for id, repeats in segment.repeats {
    invariant compiled.is_like(old compiled) and by_action.size == id
    invariant compiled.index_reads
      == old compiled.index_reads + index_reads_below(compiled.scene(), segment, id)

    by_action.push(compiled.add(segment.actions.at(id), repeats))
    proof replay_rules.index_reads_add_up(compiled.scene(), segment, id)
  }
}

// Takes the segment that was begun last, and replays its steps from `from` up to `to`.
pub fn Replay.run(edit self, segment: Segment, from: Int, to: Int) {
  claim @is_like(old self)
  claim if (old self).can_run(segment) and 0 <= from <= to <= segment.step_count {
    @is_whole()
      and @batch(segment).between(from, to).leads((old self).touches(), @touches(), to - from)
  }

  spec is_exact = @can_run(segment) and 0 <= from <= to <= segment.step_count
  spec batch = @batch(segment).between(from, to)
  var instances = [u32(0); steps_at_once], actions = [u32(0); steps_at_once], first = from
  while first < to {
    invariant if is_exact {
      from <= first <= to
        and @is_ready(segment.actions)
        and batch.leads((old self).touches(), @touches(), first - from)
    }

    count = min(steps_at_once, to - first)
    segment.unpack(first, edit instances[..count], edit actions[..count])
    spec before = @touches()
    spec next = batch.between(first - from, first - from + count)
    @run_steps(
      instances[..count],
      actions[..count],
      proof_only(if is_exact { some(next) } else { none }),
    )
    proof if is_exact {
      replay_rules.steps_are_added(
        batch,
        (old self).touches(),
        before,
        @touches(),
        first - from,
        first - from + count,
        count,
      )
    }

    first += count
  }
}

// The same for only some steps, which `chosen` has as Segment.unpack_chosen takes them.
pub fn Replay.run_chosen(edit self, segment: Segment, from: Int, chosen: [u64]) {
  var instances = [u32(0); 2 * steps_at_once], actions = [u32(0); 2 * steps_at_once], first = from
  for words in chosen.chunks(instances.size / 64) {
    count = segment.unpack_chosen(first, words, edit instances, edit actions)
    @run_steps(instances[..count], actions[..count], proof_only(none))
    first += instances.size
  }
}

// The batch is given if nothing is left out.
fn Replay.run_steps(edit self, instances: [u32], actions: [u32], whole: ProofOnly<Batch?>) {
  proved require if whole is some(batch) {
    identical(batch.scene, @compiled.scene())
      and batch.is_given_as(instances, actions)
      and @is_ready(batch.actions)
  }

  claim @is_like(old self)
  claim if whole is some(batch) {
    @is_ready(batch.actions) and batch.leads((old self).touches(), @touches(), actions.size)
  }

  match edit @model {
    :vector(fast) => fast.run(@compiled, instances, actions, whole)
    :general(caches, by_action) => {
      spec start = caches.touches
      proof if whole is some(batch) { no_steps_yet(batch, start) }
      for at, instance in instances {
        invariant caches.geometry() == (old self).geometry()
          and caches.thread_count() == (old self).thread_count()
        invariant if whole is some(batch) { batch.leads(start, caches.touches, at) }

        routine = by_action[actions[at]]
        spec before = caches.touches
        run_routine(edit caches, @compiled, routine, instance)
        proof if whole is some(batch) {
          prove @compiled.has(routine, batch.actions.at(actions[at]))
          replay_rules.step_is_added(
            batch,
            start,
            before,
            @compiled.touches_of(routine, instance),
            caches.touches,
            at,
          )
        }
      }
    }
  }
}

inline fn run_routine(edit caches: Caches, compiled: Routines, routine: Routine, instance: u32) {
  require routine.thread < caches.thread_count()
  claim caches.is_like(old caches)
    and caches.touches == old caches.touches + compiled.touches_of(routine, instance)

  spans = compiled.spans_of(routine)
  for at, span in spans {
    spec before = caches.touches
    (first, end) = compiled.lines_of(span, instance)
    if first < 0 { panic("a layout starts at address 0") }
    for line in first..end {
      invariant caches.is_like(old caches)
        and caches.touches == before + sweep(routine.thread, span.is_write, first, line - 1)

      caches.touch(routine.thread, line, span.is_write)
    }

    prove spans[..at + 1][..at] == spans[..at]
  }
}

pub fn Replay.counts(self) -> Counts {
  (fetches, invalidations) = match @model {
    :vector(fast) => (fast.caches.fetches, fast.caches.invalidations)
    :general(caches, _) => (caches.fetches, caches.invalidations)
  }

  Counts { accesses: @accesses, index_reads: @compiled.index_reads, fetches, invalidations }
}

// The two give the same counts. The vector one is several times as fast, but has limits.
type Model = vector(VectorReplay) | general(Caches, by_action: List<Routine>)

fn Model.new(placed: Layout, geometry: Geometry, thread_count: Size, only: Region) -> Model {
  match take VectorReplay.of(placed, geometry, thread_count, only) {
    some(fast) => :vector(fast)
    none => :general(Caches(geometry, thread_count), [])
  }
}
