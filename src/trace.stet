// An access trace. Each line reads `INSTANCE THREAD r|w FIELD...`, as in `17 physics w x y`.
//
// A loop repeats the same few lines for many instances. So all that follows the instance is parsed
// only the first time that it's seen, and is kept once, as an Action.
import bitset { BitSet }
import ./record { FieldId, Record }

const blanks = ascii_set(" \t")

// Threads are numbered from 0, in the order that they appear.
pub type ThreadId = Size

pub data Action { thread: ThreadId, is_write: Bool, fields: List<FieldId> }

// One line. The rank is the number of lower instances that appear anywhere in the trace, so a table
// that's indexed by it stays small however sparse the instances are.
pub data Step { instance: u32, rank: u32, action: u32 }

// How the whole trace uses one field.
pub data Usage { reads: Int, writes: Int, writers: BitSet, instance_ranks: BitSet }

pub fn Usage.accesses(self) -> Int { @reads + @writes }

pub data Trace {
  steps: List<Step>,
  actions: List<Action>,
  usage: List<Usage>,  // by field
  thread_names: List<Text>,
  instance_count: Size,  // one more than the highest instance
  touched_count: Size,   // the instances that appear
}

pub data LineError { line: Int, message: Text }

pub type Builder {
  field_ids: Map<Text, FieldId>,
  thread_ids: Map<Text, ThreadId> = Map(),
  action_ids: Map<List<u8>, u32> = Map(),
  actions: List<Action> = [],
  steps: List<Step> = [],
  line_number: Int = 0,
}

pub fn Builder.new(declared: Record) -> Builder { Builder { field_ids: declared.ids_by_name() } }

// Blank lines, and those that begin with #, are ignored.
pub fn Builder.add_line(edit self, line: [u8]) {
  @line_number += 1
  start = line.skip(0, blanks)
  if start == line.size or line[start] == '#' { return }

  var end = start
  while end < line.size and not blanks.has(line[end]) { end += 1 }
  number = line[start..end].parse_digits(10) else fail @bad_instance()
  instance = u32.of(number) else fail @bad_instance()
  action = @action_ids.get(line[end..]) else @add_action(line[end..])
  @steps.push(Step { instance, rank: 0, action })
}

fn Builder.add_action(edit self, source: [u8]) -> u32 {
  text = source.utf8() else fail @error("the line isn't UTF-8")
  words = text.words().list()
  if words.size < 3 { fail @error("expected INSTANCE THREAD r|w FIELD...") }
  is_write = match words[1] {
    "r" => false
    "w" => true
    else => fail @error("expected r or w, but found {words[1]}")
  }

  fields = words[2..].map(name => {
    @field_ids.get(name) else fail @error("the record has no field {name}")
  })

  id = u32.of(@actions.size) else fail @error("the trace has too many different lines")
  next_thread = @thread_ids.size
  thread = @thread_ids.get_or_insert(words[0], next_thread)
  @actions.push(Action { thread, is_write, fields })
  @action_ids[copy source] = id
  id
}

fn Builder.error(self, message: Str) -> LineError { LineError { line: @line_number, message } }

// An index has four bytes, which is what limits an instance's number.
fn Builder.bad_instance(self) -> LineError {
  @error("expected an instance from 0 to {u32.max_value()}")
}

pub fn Builder.finish(take self) -> Trace {
  var steps = take @steps, instance_count: Size = 0
  for step in steps { instance_count = max(instance_count, Int(step.instance) + 1) }
  touched_count = rank_instances(edit steps)
  usage = measure_usage(@field_ids.size, @actions, steps)
  thread_names = @thread_ids.keys()
  Trace { steps, actions: take @actions, usage, thread_names, instance_count, touched_count }
}

// Which of 64 neighboring instances appear, and how many appear before them.
data Block { present: u64 = 0, before: Size = 0 }

// Fills in each step's rank, and returns the number of different instances.
fn rank_instances(edit steps: [Step]) -> Size {
  var blocks = Map<u32, Block>(), count: Size = 0
  for step in steps {
    blocks.get_or_insert(step.instance / 64, Block {}).present |= bit_of(step.instance)
  }

  for key in blocks.keys().sorted() {
    edit block = blocks.get(key) else panic("the key came from this map")
    block.before = count
    count += block.present.count_ones()
  }

  steps.parallel_chunks(1 << 16, (_, edit chunk) => {
    for edit step in chunk {
      block = blocks.get(step.instance / 64) else panic("every instance has a block")
      step.rank = u32(block.before + (block.present & (bit_of(step.instance) - 1)).count_ones())
    }
  })

  count
}

fn bit_of(instance: u32) -> u64 { u64(1) << (instance % 64) }

fn measure_usage(field_count: Size, actions: [Action], steps: [Step]) -> List<Usage> {
  unused = Usage { reads: 0, writes: 0, writers: BitSet.new(), instance_ranks: BitSet.new() }
  var usage = List.filled(field_count, unused), repeats = List.filled(actions.size, 0)
  for step in steps {
    repeats[step.action] += 1
    for field in actions[step.action].fields { usage[field].instance_ranks.add(step.rank) }
  }

  for id, action in actions {
    for field in action.fields {
      if action.is_write {
        usage[field].writes += repeats[id]
        usage[field].writers.add(action.thread)
      } else {
        usage[field].reads += repeats[id]
      }
    }
  }

  usage
}
