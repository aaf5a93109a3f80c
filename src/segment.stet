// A stretch of a trace, packed so that a line usually takes four bytes.
//
// A loop repeats the same few lines for many instances. So all that follows the instance is kept
// once, as an action. Each segment numbers its own actions, which keeps the numbers short, and the
// tables that they index small, however many different lines the whole trace has.
import ./pieces { Piece }
import ./vectors

part proofs/segment

// Threads are numbered from 0, in the order that they appear.
pub type ThreadId = Size

// It makes one access to each of `fields`, and `pieces` has the bytes that each one touches. If
// they all touch whole fields it's empty, so that such an action takes a third of the memory.
pub data Action { thread: ThreadId, is_write: Bool, fields: [u32], pieces: [Piece] = [] }

data Head { end_field: Size, thread: u32, is_write: Bool, has_pieces: Bool }

// A piece is at the same position as its field. The gaps between actions' pieces are never read.
pub type Actions { heads: List<Head> = [], fields: List<u32> = [], pieces: List<Piece> = [] }
  claim every id, head in @heads { first_field(@heads, id) <= head.end_field <= @fields.size }
  claim every head in @heads { not head.has_pieces or head.end_field <= @pieces.size }
  claim @pieces.size <= @fields.size
  claim first_field(@heads, @heads.size) == @fields.size

spec fn first_field(heads: [Head], id: Int) -> Int {
  if 0 < id <= heads.size { heads[id - 1].end_field } else { 0 }
}

pub fn Actions.new() -> Actions { Actions {} }

pub inline fn Actions.count(self) -> Size { @heads.size }

pub inline fn Actions.at(self, id: Int) -> Action {
  require 0 <= id < @heads.size
  claim never panics

  head = @heads[id]
  start = if id == 0 { 0 } else { @heads[id - 1].end_field }
  Action {
    thread: head.thread,
    is_write: head.is_write,
    fields: @fields[start..head.end_field],
    pieces: if head.has_pieces { @pieces[start..head.end_field] } else { [] },
  }
}

pub spec fn Actions.field_count(self, id: Int) -> Int {
  if 0 <= id < @count() { @at(id).fields.size } else { 0 }
}

// Returns the new action's number.
pub fn Actions.add(edit self, action: Action) -> u32 {
  require action.pieces.is_empty() or action.pieces.size == action.fields.size
  claim result == (old self).count() and @count() == result + 1
  claim @at(result) == action
  claim every id in 0..Int(result) { @at(id) == (old self).at(id) }

  id = @heads.size
  has_pieces = not action.pieces.is_empty()
  if has_pieces {
    @pieces.grow_to(@fields.size, action.pieces[0])
    @pieces.extend(action.pieces)
  }

  @fields.extend(action.fields)
  @heads.push(Head {
    end_field: @fields.size,
    thread: u32(action.thread),
    is_write: action.is_write,
    has_pieces,
  })

  u32(id)
}

// One visit, as a segment keeps it.
pub data Step { instance: u32, action: u32 }

type InstanceBits = Int where 0 <= it < 32

type Packing =
  | narrow(words: List<u32>, instance_bits: InstanceBits)  // the action is above the instance
  | wide(instances: List<u32>, actions: List<u32>)

pub type Segment {
  pub readonly actions: Actions,
  pub readonly repeats: List<Int>,  // by action, the steps that have it
  pub readonly accesses: Int,
  pub readonly step_count: Size,
  pub readonly instance_count: Size,  // one more than the highest instance
  packing: Packing,
}
  claim @packing.holds(@step_count)
  claim every step in @steps() {
    step.instance < @instance_count and step.action < @actions.count()
  }
  claim @repeats.size == @actions.count()
  claim every id, count in @repeats { count == @steps().count(step => step.action == id) }
  claim @accesses == @steps().sum(step => @actions.field_count(step.action))

pub spec fn Segment.steps(self) -> [Step] { @packing.steps() }

spec fn Packing.steps(self) -> [Step] {
  match self {
    :narrow(words, bits) =>
      words.map(word => Step { instance: word & ((u32(1) << bits) - 1), action: word >> bits })
    :wide(instances, actions) => range_list(0, instances.size)
      .map(at => Step { instance: instances[at], action: actions.get(at) else 0 })
  }
}

spec fn Packing.holds(self, step_count: Int) -> Bool {
  match self {
    :narrow(words, _) => words.size == step_count
    :wide(instances, actions) => instances.size == step_count and actions.size == step_count
  }
}

// The two lists have these steps' instances and actions.
pub spec fn are_steps(instances: [u32], action_ids: [u32], steps: [Step]) -> Bool {
  instances.size == steps.size and action_ids.size == steps.size and every at, step in steps {
    step.instance == instances[at] and step.action == action_ids[at]
  }
}

// Step n is action `action_ids[n]` on `instances[n]`.
pub simd fn Segment.new(take actions: Actions, instances: [u32], action_ids: [u32]) -> Segment {
  require instances.size == action_ids.size
  claim are_steps(instances, action_ids, result.steps())
  claim identical(result.actions, old actions)

  var repeats = List.filled(actions.count(), 0), highest: u32 = 0
  for at, id in action_ids {
    invariant every earlier in action_ids[..at] { earlier < actions.count() }
    invariant every action, count in repeats {
      count == action_ids[..at].count(each => each == action)
    }

    repeats[id] += 1
  }

  for instance in instances { highest = max(highest, instance) }

  bits = highest.bit_width()
  packing: Packing = if bits == 32 or bits + actions.count().bit_width() > 32 {
    :wide(copy instances, copy action_ids)
  } else {
    :narrow(List.filled_by(instances.size, at => (action_ids[at] <<% bits) | instances[at]), bits)
  }

  prove are_steps(instances, action_ids, packing.steps()) by {
    if packing is :narrow(_, _) {
      prove every at in 0..instances.size { unpacks(instances[at], action_ids[at], bits) } by {
        word_unpacks(instances[at], action_ids[at], bits, highest, actions.count())
      }
    }
  }

  prove action_ids == packing.steps().map(step => step.action)

  instance_count = if instances.is_empty() { 0 } else { Int(highest) + 1 }
  var accesses = 0
  for id, count in repeats {
    invariant accesses == packing.steps()
      .sum(step => if step.action < id { actions.field_count(step.action) } else { 0 })

    proof sum_adds_action(packing.steps(), id, action => actions.field_count(action))
    accesses += count * actions.at(id).fields.size
  }

  Segment { actions, repeats, accesses, step_count: instances.size, instance_count, packing }
}

pub fn Segment.renumber_threads(edit self, new_ids: [ThreadId]) {
  claim @steps() == (old self).steps() and @actions.count() == (old self).actions.count()
  claim every id in 0..@actions.count() {
    was = (old self).actions.at(id)
    @actions.at(id) == Action { ..was, thread: new_ids[was.thread] }
  }

  spec before = @actions.heads
  for at, edit head in @actions.heads {
    invariant every id, was in before {
      if id < at {
        was.thread < new_ids.size and @actions.heads[id].thread == new_ids[was.thread]
      } else {
        @actions.heads[id].thread == was.thread
      }
    }

    head.thread = u32(new_ids[head.thread])
  }
}

// Calls `handle` with each step from `from` up to `to`.
pub inline fn Segment.each_step(self, from: Int, to: Int, handle: fn(Step)) {
  match @packing {
    :narrow(words, bits) => {
      low_bits = (u32(1) << bits) - 1
      for word in words[from..to] {
        handle(Step { instance: word & low_bits, action: word >> bits })
      }
    }
    :wide(instances, actions) => {
      for at in from..to {
        handle(Step { instance: instances[at], action: actions[at] })
      }
    }
  }
}

pub inline fn Segment.all_steps(self, handle: fn(Step)) { @each_step(0, @step_count, handle) }

// Fills the two with the steps from `from` on.
pub simd fn Segment.unpack(self, from: Int, edit instances: [u32], edit action_ids: [u32]) {
  require instances.size == action_ids.size
  claim from >= 0 and from + instances.size <= @step_count
  claim are_steps(instances, action_ids, @steps()[from..from + instances.size])

  to = from + instances.size
  match @packing {
    :narrow(words, bits) => {
      low_bits = (u32(1) << bits) - 1
      for at, word in words[from..to] {
        (instances[at], action_ids[at]) = (word & low_bits, word >> bits)
      }
    }
    :wide(all_instances, all_ids) => {
      instances.copy_from(all_instances[from..to])
      action_ids.copy_from(all_ids[from..to])
    }
  }
}

// Fills the two with the steps that the bits choose, and returns how many those are. Bit k of word
// n chooses step `from + 64 * n + k`.
pub fn Segment.unpack_chosen(
  self,
  from: Int,
  chosen: [u64],
  edit instances: [u32],
  edit action_ids: [u32],
) -> Size {
  match @packing {
    :narrow(words, bits) => {
      count = pick(words[from..], chosen, edit instances)
      low_bits = (u32(1) << bits) - 1
      for at in 0..count {
        (instances[at], action_ids[at]) = (instances[at] & low_bits, instances[at] >> bits)
      }

      count
    }
    :wide(all_instances, all_ids) => {
      _ = pick(all_instances[from..], chosen, edit instances)
      pick(all_ids[from..], chosen, edit action_ids)
    }
  }
}

// Copies the chosen items to the start of `picked`, which needs room for them all.
simd fn pick(items: [u32], chosen: [u64], edit picked: [u32]) -> Size {
  var count: Size = 0
  for n, word in chosen {
    if items.size >= 64 * n + 64 {
      block = items[64 * n..64 * n + 64]
      edit room = picked[count..count + 64]
      var taken = 0
      for k in 0..8 {
        taken += vectors.pack(
          vectors.load(block, 8 * k),
          u32((~word >> (8 * k)) & 0xff),
          edit room,
          taken,
        )
      }

      count += taken
    } else {
      for k, item in items[64 * n..] {
        if (word >> k) & 1 == 0 { continue }
        picked[count] = item
        count += 1
      }
    }
  }

  count
}
