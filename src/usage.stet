// Counts how a whole trace uses each field.
import bitset { BitSet }
import parallel
import ./segment { Action, Actions, Segment }
import ./slots { Slots }

// Each pass over the trace finds the instances of 64 fields. Beyond this many fields, it's quicker
// to go through the accesses one by one.
const max_fields_for_passes = 1024

// A share of a pass keeps a word for each slot, so it's given at least this many steps for each.
const steps_per_word = 4
const max_shares_of_pass = 4

// Reads and writes are counted in this many shares of the segments, side by side.
const max_shares = 16

pub data Usage { reads: Int, writes: Int, writers: BitSet, instance_slots: BitSet }

pub fn Usage.accesses(self) -> Int { @reads + @writes }

// Some line of the trace has this thread write this field.
pub spec fn is_writer(segments: [Segment], thread: Int, field: Int) -> Bool {
  any segment in segments {
    any step in segment.steps() { is_write_by(segment.actions, step.action, thread, field) }
  }
}

spec fn is_write_by(actions: Actions, id: Int, thread: Int, field: Int) -> Bool {
  if not (0 <= id < actions.count()) { return false }
  action = actions.at(id)
  action.is_write and action.thread == thread and any named in action.fields { named == field }
}

pub spec fn lists_writers(all: [Usage], segments: [Segment]) -> Bool {
  every field, used in all {
    every thread: Int {
      used.writers.has(thread) == is_writer(segments, thread, field)
    }
  }
}

// Returns each field's usage.
pub fn measure(field_count: Size, segments: [Segment], slots: Slots) -> List<Usage> {
  claim result.size == field_count and lists_writers(result, segments)

  var all = count_accesses(field_count, segments)
  if field_count > max_fields_for_passes {
    for segment in segments {
      segment.all_steps(step => {
        slot = slots.slot_of(step.instance)
        for field in segment.actions.at(step.action).fields { all[field].instance_slots.add(slot) }
      })
    }

    return all
  }

  for first_field in 0..field_count by 64 {
    strings = transposed(fields_by_slot(segments, slots, first_field))
    for k, words in take strings {
      if first_field + k < field_count {
        all[first_field + k].instance_slots = BitSet.of_words(words)
      }
    }
  }

  all
}

// Fills in all but the instances.
fn count_accesses(field_count: Size, segments: [Segment]) -> List<Usage> {
  claim result.size == field_count and lists_writers(result, segments)

  shares = parallel.filled_by(
    min(segments.size, max_shares),
    k => tally(field_count, share_of(segments, k)),
  )
  var all = tally(field_count, [])
  for k, share in shares {
    invariant all.size == field_count
      and lists_writers(all, segments[..share_start(segments.size, k)])

    spec before = all
    for field, each in share {
      invariant every id, used in all {
        every thread: Int {
          used.writers.has(thread)
            == (before[id].writers.has(thread) or (id < field and share[id].writers.has(thread)))
        }
      }

      all[field].reads += each.reads
      all[field].writes += each.writes
      all[field].writers.add_all(each.writers)
    }
  }

  all
}

fn share_of(segments: [Segment], k: Int) -> [Segment] {
  segments[share_start(segments.size, k)..share_start(segments.size, k + 1)]
}

fn share_start(segment_count: Size, k: Int) -> Int {
  if segment_count <= max_shares { k } else { segment_count * k / max_shares }
}

fn tally(field_count: Size, segments: [Segment]) -> List<Usage> {
  claim result.size == field_count and lists_writers(result, segments)

  unused = Usage { reads: 0, writes: 0, writers: BitSet.new(), instance_slots: BitSet.new() }
  var all = List.filled(field_count, unused)
  for segment in segments { add_accesses(edit all, segment) }

  all
}

fn add_accesses(edit all: [Usage], segment: Segment) {
  claim every field, used in all {
    every thread: Int {
      used.writers.has(thread)
        == ((old all)[field].writers.has(thread) or any step in segment.steps() {
          is_write_by(segment.actions, step.action, thread, field)
        })
    }
  }

  for id, count in segment.repeats {
    invariant every field, used in all {
      every thread: Int {
        used.writers.has(thread)
          == ((old all)[field].writers.has(thread) or any step in segment.steps() {
            step.action < id and is_write_by(segment.actions, step.action, thread, field)
          })
      }
    }

    prove (count > 0) == any step in segment.steps() { step.action == id }
    if count > 0 { add_action(edit all, segment.actions.at(id), count) }
  }
}

inline fn add_action(edit all: [Usage], action: Action, count: Int) {
  claim every field, used in all {
    every thread: Int {
      used.writers.has(thread)
        == ((old all)[field].writers.has(thread)
          or (action.is_write
            and action.thread == thread
            and any named in action.fields { named == field }))
    }
  }

  for field in action.fields {
    if action.is_write {
      all[field].writes += count
      all[field].writers.add(action.thread)
    } else {
      all[field].reads += count
    }
  }
}

// Returns a word for each slot, whose bit k is set if that instance touches field
// `first_field + k`.
fn fields_by_slot(segments: [Segment], slots: Slots, first_field: Int) -> List<u64> {
  step_count = segments.sum(segment => segment.step_count)
  parallel.fold(
    segments.size,
    (step_count / (steps_per_word * slots.count + 1)).clamp(1, max_shares_of_pass),
    List<u64>(),
    (edit touched, at) => {
      touched.grow_to(slots.count, 0)
      mark_fields(edit touched, segments[at], slots, first_field)
    },
    (edit touched, take later) => {
      touched.grow_to(slots.count, 0)
      for slot, bits in later { touched[slot] |= bits }
    },
  )
}

fn mark_fields(edit touched: [u64], segment: Segment, slots: Slots, first_field: Int) {
  bits_by_action = List.filled_by(segment.actions.count(), id => {
    var bits: u64 = 0
    for field in segment.actions.at(id).fields {
      if 0 <= field - first_field < 64 { bits |= u64(1) << (field - first_field) }
    }

    bits
  })

  segment.all_steps(step => {
    touched[slots.slot_of(step.instance)] |= bits_by_action[step.action]
  })
}

// Returns 64 bit strings. Bit n of string k is bit k of word n. Each ends at its last word that
// isn't zero.
fn transposed(words: [u64]) -> List<List<u64>> {
  var strings = List.filled(64, List<u64>())
  for at in 0..words.size by 64 {
    var square = [u64(0); 64]
    count = min(64, words.size - at)
    square[..count].copy_from(words[at..at + count])
    transpose(edit square)
    for k, word in square {
      if word == 0 { continue }
      strings[k].grow_to(at / 64, 0)
      strings[k].push(word)
    }
  }

  strings
}

// Swaps the two quarters that are off the diagonal, then does so within each quarter, and so on.
fn transpose(edit square: [u64; 64]) {
  var low_halves: u64 = 0xffff_ffff
  for level in reverse 0..6 {
    half = 1 << level
    for top in 0..64 by 2 * half {
      for at in top..top + half {
        differences = ((square[at] >> half) ^ square[at + half]) & low_halves
        square[at] ^= differences << half
        square[at + half] ^= differences
      }
    }

    low_halves ^= low_halves <<% (half / 2)
  }
}
