// Counts how a whole trace uses each field.
import bitset { BitSet }
import parallel
import ./segment { Segment }
import ./slots { Slots }

// Each pass over the trace finds the instances of 64 fields. Beyond this many fields, it's quicker
// to go through the accesses one by one.
const max_fields_for_passes = 1024

// A part of a pass keeps a word for each slot, so it's given at least this many steps for each.
const steps_per_word = 4
const max_parts = 4

pub data Usage { reads: Int, writes: Int, writers: BitSet, instance_slots: BitSet }

pub fn Usage.accesses(self) -> Int { @reads + @writes }

// Returns each field's usage.
pub fn measure(field_count: Size, segments: [Segment], slots: Slots) -> List<Usage> {
  var all = count_accesses(field_count, segments)
  if field_count > max_fields_for_passes {
    for piece in segments {
      piece.all_steps(step => {
        slot = slots.slot_of(step.instance)
        for field in piece.actions.at(step.action).fields { all[field].instance_slots.add(slot) }
      })
    }

    return all
  }

  for first_field in 0..field_count by 64 {
    columns = transposed(fields_by_slot(segments, slots, first_field))
    for k, words in take columns {
      if first_field + k < field_count {
        all[first_field + k].instance_slots = BitSet.of_words(words)
      }
    }
  }

  all
}

// Fills in all but the instances.
fn count_accesses(field_count: Size, segments: [Segment]) -> List<Usage> {
  unused = Usage { reads: 0, writes: 0, writers: BitSet.new(), instance_slots: BitSet.new() }
  parallel.fold(
    segments.size,
    16,
    List.filled(field_count, unused),
    (edit all, at) => add_accesses(edit all, segments[at]),
    (edit all, take later) => {
      for field, each in later {
        all[field].reads += each.reads
        all[field].writes += each.writes
        all[field].writers.add_all(each.writers)
      }
    },
  )
}

fn add_accesses(edit all: [Usage], piece: Segment) {
  for id, count in piece.repeats {
    action = piece.actions.at(id)
    for field in action.fields {
      if action.is_write {
        all[field].writes += count
        all[field].writers.add(action.thread)
      } else {
        all[field].reads += count
      }
    }
  }
}

// Returns a word for each slot, whose bit k is set if that instance touches field
// `first_field + k`.
fn fields_by_slot(segments: [Segment], slots: Slots, first_field: Int) -> List<u64> {
  step_count = segments.sum(piece => piece.step_count)
  parallel.fold(
    segments.size,
    (step_count / (steps_per_word * slots.count + 1)).clamp(1, max_parts),
    List<u64>(),
    (edit touched, at) => {
      touched.grow_to(slots.count, 0)
      mark_fields(edit touched, segments[at], slots, first_field)
    },
    (edit touched, take later) => {
      touched.grow_to(slots.count, 0)
      for slot, bits in later { touched[slot] |= bits }
    },
  )
}

fn mark_fields(edit touched: [u64], piece: Segment, slots: Slots, first_field: Int) {
  bits_by_action = List.filled_by(piece.actions.count(), id => {
    var bits: u64 = 0
    for field in piece.actions.at(id).fields {
      if 0 <= field - first_field < 64 { bits |= u64(1) << (field - first_field) }
    }

    bits
  })

  piece.all_steps(step => {
    touched[slots.slot_of(step.instance)] |= bits_by_action[step.action]
  })
}

// Returns 64 bit strings. Bit n of string k is bit k of word n. Each ends at its last word that
// isn't zero.
fn transposed(words: [u64]) -> List<List<u64>> {
  var columns = List.filled(64, List<u64>())
  for at in 0..words.size by 64 {
    var square = [u64(0); 64]
    count = min(64, words.size - at)
    square[..count].copy_from(words[at..at + count])
    transpose(edit square)
    for k, word in square {
      if word == 0 { continue }
      columns[k].grow_to(at / 64, 0)
      columns[k].push(word)
    }
  }

  columns
}

// Swaps the two quarters that are off the diagonal, then does so within each quarter, and so on.
fn transpose(edit square: [u64; 64]) {
  var low_halves: u64 = 0xffff_ffff
  for level in reverse 0..6 {
    half = 1 << level
    for top in 0..64 by 2 * half {
      for row in top..top + half {
        differences = ((square[row] >> half) ^ square[row + half]) & low_halves
        square[row] ^= differences << half
        square[row + half] ^= differences
      }
    }

    low_halves ^= low_halves <<% (half / 2)
  }
}
