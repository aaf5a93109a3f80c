// Reads consecutive lines of a trace. All that follows a line's instance is parsed only the first
// time that its segment has it. A line that gives an address becomes a step for each of its visits.
import ./addresses
import ./lines
import ./packer { Packed, Packer, SegmentLimits }
import ./pieces
import ./record { FieldId, Record }
import ./segment { Segment, ThreadId }
import ./sources { Place, Sources }
import ./traced_array { TracedArray, Visit, Window }

const blanks = ascii_set(" \t")
const batch_size = 256

pub data LineError { line: Int, message: Text }

// Counts the lines whose addresses overlap no field.
pub data Unused { outside: Int = 0, in_padding: Int = 0 }

// Lines and threads are numbered as if the excerpt were the whole trace.
pub data Excerpt {
  segments: List<Segment> = [],
  thread_ids: Map<Text, ThreadId> = Map(),
  line_count: Int = 0,
  unused: Unused? = none,  // if the lines give addresses
}

// Adds the lines that come next.
pub fn Excerpt.append(edit self, take next: Excerpt) {
  new_ids = next.thread_ids.map((name, _) => {
    free_id = @thread_ids.size
    ThreadId(@thread_ids.get_or_insert(name, free_id))
  })

  if next.unused is some(more) {
    had = @unused else Unused {}
    @unused = Unused {
      outside: had.outside + more.outside,
      in_padding: had.in_padding + more.in_padding,
    }
  }

  @line_count += next.line_count
  for edit piece in next.segments { piece.renumber_threads(new_ids) }
  @segments.append(take next.segments)
}

// A visit's thread, whether it writes, and its bytes.
type VisitKey = (ThreadId, Bool, Window)

pub type Builder {
  declared: read Record,
  field_ids: Map<Text, FieldId>,
  array: TracedArray?,  // if the lines give addresses
  packer: Packer,
  line_number: Int = 0,
  unused: Unused = Unused {},
  // The actions of the segment that's being filled.
  sources: Sources = Sources(),
  visit_actions: Map<VisitKey, u32> = Map(),
  // These are only kept to be used again.
  line_ends: List<Size> = [],
  line_visits: List<Visit> = [],
}

pub fn Builder.new(
  declared: Record,
  take array: TracedArray? = none,
  limits: SegmentLimits = SegmentLimits {},
) -> Builder {
  Builder { declared, field_ids: declared.ids_by_name(), array, packer: Packer(declared, limits) }
}

// Takes lines that each end in LF or CR LF.
pub fn Builder.add_lines(edit self, text: [u8]) {
  var ends = replace(edit @line_ends, []), next = 0
  line_count = lines.find_line_ends(text, edit ends)
  within_reach = ends[..line_count].partition_point(feed => feed <= text.size - lines.reach)
  while @array is none and next < within_reach {
    next += @add_batch(text, start_of(ends, next), ends[next..min(next + batch_size, within_reach)])
  }

  for at in next..line_count { @add_ended_line(text[start_of(ends, at)..ends[at]]) }
  @line_ends = ends
}

inline fn start_of(ends: [Size], line: Int) -> Size {
  if line == 0 { 0 } else { ends[line - 1] + 1 }
}

// Looks up the lines' sources all at once, and leaves only the new or unusual ones to add_line.
// Returns how many lines it added. It stops if the segment ends, as the next has other actions.
fn Builder.add_batch(edit self, text: [u8], start: Size, ends: [Size]) -> Size {
  require ends.size <= batch_size

  var instances = [u32(0); batch_size], ids = [u32(0); batch_size]
  var places = [Place { start: 0, size: 0 }; batch_size]
  count = min(ends.size, @packer.room_for_steps())
  lines.split_lines(text, start, ends[..count], edit instances[..count], edit places[..count])
  @sources.find_all(text, places[..count], edit ids[..count])

  segment_count = @packer.segment_count()
  var next: Size = 0
  while next < count and @packer.segment_count() == segment_count {
    if ids[next] == sources.unknown {
      @add_ended_line(text[(if next == 0 { start } else { start_of(ends, next) })..ends[next]])
      next += 1
    } else {
      end = next + (ids[next..count].find(sources.unknown) else count - next)
      @packer.add_steps(instances[next..end], ids[next..end])
      @line_number += end - next
      @end_segment_if_full()
      next = end
    }
  }

  next
}

fn Builder.add_ended_line(edit self, line: [u8]) { @add_line(line.strip_suffix("\r") else line) }

// Blank lines are ignored, as are those that begin with #, and Valgrind's messages among addresses.
pub fn Builder.add_line(edit self, line: [u8]) {
  @line_number += 1
  start = line.skip(0, blanks)
  if start == line.size { return }
  if line[start] == '#' or (@array is not none and addresses.is_message(line[start..])) {
    // If a trace's lines ended in CR alone, one comment would hide all the rest.
    if line.trim_end().has('\r') { fail @error("a line has to end in LF or CR LF") }
    return
  }

  if @array is not none { return @add_address_line(line[start..]) }
  var end = start
  while end < line.size and not blanks.has(line[end]) { end += 1 }
  number = line[start..end].parse_digits(10) else fail @bad_instance()
  instance = u32.of(number) else fail @bad_instance()
  action = @sources.find(line[end..]) else @add_action(line[end..])
  @add_step(instance, action)
}

fn Builder.add_address_line(edit self, source: [u8]) {
  line = addresses.parse_line(source) catch e { fail @error(e.message) }
  if line.kind is :instruction { return }
  var visits = replace(edit @line_visits, [])
  @traced_array().find_visits(line.address, line.size, edit visits)
  if not visits.is_empty() {
    thread = @packer.id_of_thread(line.thread)
    if line.kind.reads { @add_visits(thread, false, visits) }
    if line.kind.writes { @add_visits(thread, true, visits) }
  } else if @traced_array().overlaps(line.address, line.size) {
    @unused.in_padding += 1
  } else {
    @unused.outside += 1
  }

  @line_visits = visits
}

inline fn Builder.traced_array(self) -> read TracedArray {
  @array else panic("only a trace that has an array gives addresses")
}

fn Builder.add_visits(edit self, thread: ThreadId, is_write: Bool, visits: [Visit]) {
  for visit in visits {
    key: VisitKey = (thread, is_write, visit.window)
    action = @visit_actions.get(key) else @add_visit_action(key)
    @add_step(visit.instance, action)
  }
}

fn Builder.add_visit_action(edit self, key: VisitKey) -> u32 {
  (thread, is_write, window) = key
  @packer.begin_action()
  for access in @traced_array().accesses_in(window) {
    @packer.add_access(access.field, access.piece)
  }

  id = @packer.end_action(thread, is_write)
  @visit_actions[key] = id
  id
}

inline fn Builder.add_step(edit self, instance: u32, action: u32) {
  @packer.add_step(instance, action)
  @end_segment_if_full()
}

fn Builder.end_segment_if_full(edit self) {
  if not @packer.is_full() { return }
  @packer.end_segment()
  @sources.clear()
  @visit_actions.clear()
}

fn Builder.add_action(edit self, source: [u8]) -> u32 {
  text = source.utf8() else fail @error("the line isn't UTF-8")
  var words = text.words()
  (some(thread_name), some(mode), some(first_name)) = (words.next(), words.next(), words.next())
    else fail @error("expected INSTANCE THREAD r|w FIELD...")
  is_write = match mode {
    "r" => false
    "w" => true
    else => fail @error("expected r or w, but found {mode}")
  }

  @packer.begin_action()
  @add_field(first_name)
  while words.next() is some(name) { @add_field(name) }

  thread = @packer.id_of_thread(thread_name)
  id = @packer.end_action(thread, is_write)
  @sources.add(source)
  id
}

inline fn Builder.add_field(edit self, name: Str) {
  if @field_ids.get(name) is some(field) { return @packer.add_whole_access(field) }
  (field, piece) = pieces.find(@declared, @field_ids, name) catch e { fail @error(e.message) }
  @packer.add_access(field, piece)
}

fn Builder.error(self, message: Str) -> LineError { LineError { line: @line_number, message } }

// An index has four bytes, which is what limits an instance's number.
fn Builder.bad_instance(self) -> LineError {
  @error("expected an instance from 0 to {u32.max_value()}")
}

pub fn Builder.finish(take self) -> Excerpt {
  unused: Unused? = if @array is none { none } else { @unused }
  Packed { segments, thread_ids } = (take @packer).finish()
  Excerpt { segments, thread_ids, line_count: @line_number, unused }
}
