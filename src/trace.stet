// An access trace. Each line reads `INSTANCE THREAD r|w FIELD...`, as in `17 physics w x y`. All
// that follows the instance is parsed only the first time that its segment has it.
import bitset { BitSet }
import ./record { FieldId, Record }
import ./segment { Action, Actions, Segment, ThreadId }
import ./slots { Slots }
import ./usage { Usage }

const blanks = ascii_set(" \t")

pub data Trace {
  segments: List<Segment>,
  usage: List<Usage>,  // by field
  thread_names: List<Text>,
  slots: Slots,
  step_count: Size,
  instance_count: Size,  // one more than the highest instance
  touched_count: Size,   // the instances that appear
}

pub data LineError { line: Int, message: Text }

// A segment ends when it has this many of either.
pub data SegmentLimits { steps: Size = 1 << 18, actions: Size = (1 << 14) - 1 }

pub type Builder {
  field_ids: Map<Text, FieldId>,
  limits: SegmentLimits,
  thread_ids: Map<Text, ThreadId> = Map(),
  line_number: Int = 0,
  segments: List<Segment> = [],
  // The rest is about the segment that's being read.
  action_ids: Map<List<u8>, u32> = Map(),
  actions: Actions = Actions(),
  step_instances: List<u32> = [],
  step_actions: List<u32> = [],
  line_fields: List<u32> = [],  // only kept to be used again
}

pub fn Builder.new(declared: Record, limits: SegmentLimits = SegmentLimits {}) -> Builder {
  Builder { field_ids: declared.ids_by_name(), limits }
}

// Blank lines, and those that begin with #, are ignored.
pub fn Builder.add_line(edit self, line: [u8]) {
  @line_number += 1
  start = line.skip(0, blanks)
  if start == line.size or line[start] == '#' { return }

  var end = start
  while end < line.size and not blanks.has(line[end]) { end += 1 }
  number = line[start..end].parse_digits(10) else fail @bad_instance()
  instance = u32.of(number) else fail @bad_instance()
  action = @action_ids.get(line[end..]) else @add_action(line[end..])
  @step_instances.push(instance)
  @step_actions.push(action)
  if @step_actions.size >= @limits.steps or @actions.count() >= @limits.actions { @end_segment() }
}

fn Builder.add_action(edit self, source: [u8]) -> u32 {
  text = source.utf8() else fail @error("the line isn't UTF-8")
  words = text.words().list()
  if words.size < 3 { fail @error("expected INSTANCE THREAD r|w FIELD...") }
  is_write = match words[1] {
    "r" => false
    "w" => true
    else => fail @error("expected r or w, but found {words[1]}")
  }

  @line_fields.clear()
  for name in words[2..] {
    field = @field_ids.get(name) else fail @error("the record has no field {name}")
    @line_fields.push(u32(field))
  }

  next_thread = @thread_ids.size
  thread = @thread_ids.get_or_insert(words[0], next_thread)
  is_usual = source.size == words.sum(word => 1 + word.size)
    and source.count(byte => byte == ' ') == words.size
  action = Action { thread, is_write, fields: @line_fields }
  id = @actions.add(action, if is_usual { source[..0] } else { source })
  @action_ids[copy source] = id
  id
}

fn Builder.end_segment(edit self) {
  if @step_actions.is_empty() { return }
  @segments.push(Segment(replace(edit @actions, Actions()), @step_instances, @step_actions))
  @action_ids.clear()
  @step_instances.clear()
  @step_actions.clear()
}

fn Builder.error(self, message: Str) -> LineError { LineError { line: @line_number, message } }

// An index has four bytes, which is what limits an instance's number.
fn Builder.bad_instance(self) -> LineError {
  @error("expected an instance from 0 to {u32.max_value()}")
}

pub fn Builder.finish(take self) -> Trace {
  var builder = self
  builder.end_segment()
  summarize(builder.field_ids.size, take builder.segments, builder.thread_ids.keys())
}

fn summarize(
  field_count: Size,
  take segments: List<Segment>,
  take thread_names: List<Text>,
) -> Trace {
  step_count = Size(segments.sum(piece => piece.step_count))
  instance_count = segments.map(piece => piece.instance_count).max() else 0
  slots = Slots(segments, step_count, instance_count)
  by_field = usage.measure(field_count, segments, slots)
  var touched = BitSet.new()
  for each in by_field { touched.add_all(each.instance_slots) }
  Trace {
    segments,
    usage: by_field,
    thread_names,
    slots,
    step_count,
    instance_count,
    touched_count: touched.count(),
  }
}
