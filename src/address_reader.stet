// Reads lines of the form `[THREAD] L|S|M|I ADDRESS,SIZE`. Each becomes a step for each of its
// visits to the traced array.
import ./addresses { AddressLine }
import ./lines { LineError, blanks, start_of, without_cr }
import ./packer { Packed, Packer, SegmentLimits }
import ./record { Record }
import ./segment { ThreadId }
import ./traced_array { TracedArray, Visit, ByteRange }

// Counts the lines whose addresses overlap no field.
pub data Unused { outside: Int = 0, in_padding: Int = 0 }

// A visit's thread, whether it writes, and its bytes.
type VisitKey = (ThreadId, Bool, ByteRange)

pub type AddressReader {
  array: TracedArray,
  packer: Packer,
  visit_actions: Map<VisitKey, u32> = Map(),  // in the segment that's being filled
  pub readonly line_number: Int = 0,
  pub readonly unused: Unused = Unused {},
  // These are only kept to be used again.
  line_ends: List<Size> = [],
  line_visits: List<Visit> = [],
}

pub fn AddressReader.new(
  declared: Record,
  take array: TracedArray,
  limits: SegmentLimits,
) -> AddressReader {
  AddressReader { array, packer: Packer(declared, limits) }
}

// Takes lines that each end in LF or CR LF.
pub fn AddressReader.add_lines(edit self, text: [u8]) {
  var ends = replace(edit @line_ends, [])
  line_count = lines.find_line_ends(text, edit ends)
  for at in 0..line_count { @add_line(without_cr(text[start_of(ends, at)..ends[at]])) }
  @line_ends = ends
}

// Blank lines are ignored, as are those that begin with #, and Valgrind's messages.
pub fn AddressReader.add_line(edit self, text: [u8]) {
  @line_number += 1
  content = text[text.skip(0, blanks)..]
  if content.is_empty() { return }
  if content[0] == '#' or addresses.is_message(content) {
    return lines.check_comment(content, @line_number)
  }

  line = addresses.parse_line(content) catch e {
    fail LineError { line: @line_number, message: e.message }
  }

  if line.kind is not :instruction { @add_parsed_line(line) }
}

inline fn AddressReader.add_parsed_line(edit self, line: AddressLine) {
  var visits = replace(edit @line_visits, [])
  @array.find_visits(line.address, line.size, edit visits)
  if not visits.is_empty() {
    thread = @packer.id_of_thread(line.thread)
    if line.kind.reads { @add_visits(thread, false, visits) }
    if line.kind.writes { @add_visits(thread, true, visits) }
  } else if @array.overlaps(line.address, line.size) {
    @unused.in_padding += 1
  } else {
    @unused.outside += 1
  }

  @line_visits = visits
}

fn AddressReader.add_visits(edit self, thread: ThreadId, is_write: Bool, visits: [Visit]) {
  for visit in visits {
    key: VisitKey = (thread, is_write, visit.range)
    action = @visit_actions.get(key) else @add_visit_action(key)
    @add_step(visit.instance, action)
  }
}

fn AddressReader.add_visit_action(edit self, key: VisitKey) -> u32 {
  (thread, is_write, range) = key
  @packer.begin_action()
  for access in @array.accesses_in(range) { @packer.add_access(access.field, access.piece) }

  id = @packer.end_action(thread, is_write)
  @visit_actions[key] = id
  id
}

inline fn AddressReader.add_step(edit self, instance: u32, action: u32) {
  @packer.add_step(instance, action)
  if not @packer.is_full() { return }
  @packer.end_segment()
  @visit_actions.clear()
}

pub fn AddressReader.finish(take self) -> Packed { (take @packer).finish() }
