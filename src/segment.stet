// A stretch of a trace, packed so that a line usually takes four bytes.
//
// A loop repeats the same few lines for many instances. So all that follows the instance is kept
// once, as an action. Each segment numbers its own actions, which keeps the numbers short, and the
// tables that they index small, however many different lines the whole trace has.
import ./rows

// Threads are numbered from 0, in the order that they appear.
pub type ThreadId = Size

pub data Action { thread: ThreadId, is_write: Bool, fields: [u32] }

data Head { end_field: Size, thread: u32, is_write: Bool }

pub type Actions {
  heads: List<Head> = [],
  fields: List<u32> = [],
  // The text of each action whose words don't simply follow one space each. Two lines that are
  // spaced differently count as different actions.
  odd_spellings: Map<Size, List<u8>> = Map(),
}

pub fn Actions.new() -> Actions { Actions {} }

pub inline fn Actions.count(self) -> Size { @heads.size }

pub inline fn Actions.at(self, id: Int) -> Action {
  head = @heads[id]
  first_field = if id == 0 { 0 } else { @heads[id - 1].end_field }
  Action {
    thread: head.thread,
    is_write: head.is_write,
    fields: @fields[first_field..head.end_field],
  }
}

// Is empty for an action that's spaced in the usual way.
pub fn Actions.odd_spelling(self, id: Size) -> [u8] {
  spelling = @odd_spellings.get(id) else return ""
  spelling
}

// Returns the new action's number.
pub fn Actions.add(edit self, action: Action, odd_spelling: [u8]) -> u32 {
  id = @heads.size
  if not odd_spelling.is_empty() { @odd_spellings[id] = copy odd_spelling }
  @fields.extend(action.fields)
  @heads.push(Head {
    end_field: @fields.size,
    thread: u32(action.thread),
    is_write: action.is_write,
  })

  u32(id)
}

// One line.
pub data Step { instance: u32, action: u32 }

type InstanceBits = Int where 0 <= it < 32

type Packing =
  | narrow(words: List<u32>, instance_bits: InstanceBits)  // the action is above the instance
  | wide(instances: List<u32>, actions: List<u32>)

pub type Segment {
  pub readonly actions: Actions,
  pub readonly repeats: List<Int>,  // by action, the steps that have it
  pub readonly accesses: Int,
  pub readonly step_count: Size,
  pub readonly instance_count: Size,  // one more than the highest instance
  packing: Packing,
}

// Step n is action `action_ids[n]` on `instances[n]`.
pub simd fn Segment.new(take actions: Actions, instances: [u32], action_ids: [u32]) -> Segment {
  require instances.size == action_ids.size

  var repeats = List.filled(actions.count(), 0), highest: u32 = 0
  for id in action_ids { repeats[id] += 1 }
  for instance in instances { highest = max(highest, instance) }

  bits = highest.bit_width()
  packing: Packing = if bits == 32 or bits + actions.count().bit_width() > 32 {
    :wide(copy instances, copy action_ids)
  } else {
    :narrow(List.filled_by(instances.size, at => (action_ids[at] <<% bits) | instances[at]), bits)
  }

  instance_count = if instances.is_empty() { 0 } else { Int(highest) + 1 }
  var accesses = 0
  for id, count in repeats { accesses += count * actions.at(id).fields.size }
  Segment { actions, repeats, accesses, step_count: instances.size, instance_count, packing }
}

pub fn Segment.renumber_threads(edit self, new_ids: [ThreadId]) {
  for edit head in @actions.heads { head.thread = u32(new_ids[head.thread]) }
}

// Calls `visit` with each step from `from` up to `to`.
pub inline fn Segment.each_step(self, from: Int, to: Int, visit: fn(Step)) {
  match @packing {
    :narrow(words, bits) => {
      low_bits = (u32(1) << bits) - 1
      for word in words[from..to] {
        visit(Step { instance: word & low_bits, action: word >> bits })
      }
    }
    :wide(instances, actions) => {
      for at in from..to { visit(Step { instance: instances[at], action: actions[at] }) }
    }
  }
}

pub inline fn Segment.all_steps(self, visit: fn(Step)) { @each_step(0, @step_count, visit) }

// Fills the two with the steps from `from` on.
pub simd fn Segment.unpack(self, from: Int, edit instances: [u32], edit action_ids: [u32]) {
  require instances.size == action_ids.size

  to = from + instances.size
  match @packing {
    :narrow(words, bits) => {
      low_bits = (u32(1) << bits) - 1
      for at, word in words[from..to] {
        (instances[at], action_ids[at]) = (word & low_bits, word >> bits)
      }
    }
    :wide(all_instances, all_ids) => {
      instances.copy_from(all_instances[from..to])
      action_ids.copy_from(all_ids[from..to])
    }
  }
}

// Fills the two with the steps that the bits choose, and returns how many those are. Bit k of word
// n chooses step `from + 64 * n + k`.
pub fn Segment.unpack_chosen(
  self,
  from: Int,
  chosen: [u64],
  edit instances: [u32],
  edit action_ids: [u32],
) -> Size {
  match @packing {
    :narrow(words, bits) => {
      count = pick(words[from..], chosen, edit instances)
      low_bits = (u32(1) << bits) - 1
      for at in 0..count {
        (instances[at], action_ids[at]) = (instances[at] & low_bits, instances[at] >> bits)
      }

      count
    }
    :wide(all_instances, all_ids) => {
      _ = pick(all_instances[from..], chosen, edit instances)
      pick(all_ids[from..], chosen, edit action_ids)
    }
  }
}

// Copies the chosen items to the start of `picked`, which needs room for them all.
simd fn pick(items: [u32], chosen: [u64], edit picked: [u32]) -> Size {
  var count: Size = 0
  for n, word in chosen {
    if items.size >= 64 * n + 64 {
      block = items[64 * n..64 * n + 64]
      edit room = picked[count..count + 64]
      var taken = 0
      for k in 0..8 {
        taken += rows.pack(
          rows.load(block, 8 * k),
          u32((~word >> (8 * k)) & 0xff),
          edit room,
          taken,
        )
      }

      count += taken
    } else {
      for k, item in items[64 * n..] {
        if (word >> k) & 1 == 0 { continue }
        picked[count] = item
        count += 1
      }
    }
  }

  count
}
