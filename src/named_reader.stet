// Reads lines of the form `INSTANCE THREAD r|w FIELD...`. All that follows a line's instance is
// parsed only the first time that its segment has it.
import ./lines { LineError, blanks, start_of, without_cr }
import ./packer { Packed, Packer, SegmentLimits }
import ./pieces
import ./record { FieldId, Record }
import ./sources { Place, Sources }

const batch_size = 256

pub type NamedReader {
  declared: read Record,
  field_ids: Map<Text, FieldId>,
  packer: Packer,
  sources: Sources = Sources(),  // of the actions in the segment that's being filled
  pub readonly line_number: Int = 0,
  line_ends: List<Size> = [],  // only kept to be used again
}

pub fn NamedReader.new(declared: Record, limits: SegmentLimits) -> NamedReader {
  NamedReader { declared, field_ids: declared.ids_by_name(), packer: Packer(declared, limits) }
}

// Takes lines that each end in LF or CR LF.
pub fn NamedReader.add_lines(edit self, text: [u8]) {
  var ends = replace(edit @line_ends, []), next = 0
  line_count = lines.find_line_ends(text, edit ends)
  within_reach = ends[..line_count].partition_point(feed => feed <= text.size - lines.reach)
  while next < within_reach {
    next += @add_batch(text, start_of(ends, next), ends[next..min(next + batch_size, within_reach)])
  }

  for at in next..line_count { @add_ended_line(text[start_of(ends, at)..ends[at]]) }
  @line_ends = ends
}

// Looks up the lines' sources all at once, and leaves only the new or unusual ones to add_line.
// Returns how many lines it added. It stops if the segment ends, as the next has other actions.
fn NamedReader.add_batch(edit self, text: [u8], start: Size, ends: [Size]) -> Size {
  require ends.size <= batch_size

  var instances = [u32(0); batch_size], ids = [u32(0); batch_size]
  var places = [Place { start: 0, size: 0 }; batch_size]
  count = min(ends.size, @packer.room_for_steps())
  lines.split_lines(text, start, ends[..count], edit instances[..count], edit places[..count])
  @sources.find_all(text, places[..count], edit ids[..count])

  segment_count = @packer.segment_count()
  var next: Size = 0
  while next < count and @packer.segment_count() == segment_count {
    if ids[next] == sources.unknown {
      @add_ended_line(text[(if next == 0 { start } else { start_of(ends, next) })..ends[next]])
      next += 1
    } else {
      end = next + (ids[next..count].find(sources.unknown) else count - next)
      @packer.add_steps(instances[next..end], ids[next..end])
      @line_number += end - next
      @end_segment_if_full()
      next = end
    }
  }

  next
}

fn NamedReader.add_ended_line(edit self, line: [u8]) { @add_line(without_cr(line)) }

// Blank lines are ignored, as are those that begin with #.
pub fn NamedReader.add_line(edit self, line: [u8]) {
  @line_number += 1
  start = line.skip(0, blanks)
  if start == line.size { return }
  if line[start] == '#' { return lines.check_comment(line, @line_number) }

  var end = start
  while end < line.size and not blanks.has(line[end]) { end += 1 }
  number = line[start..end].parse_digits(10) else fail @bad_instance()
  instance = u32.of(number) else fail @bad_instance()
  action = @sources.find(line[end..]) else @add_action(line[end..])
  @add_step(instance, action)
}

fn NamedReader.add_action(edit self, source: [u8]) -> u32 {
  text = source.utf8() else fail @error("the line isn't UTF-8")
  var words = text.words()
  (some(thread_name), some(mode), some(first_name)) = (words.next(), words.next(), words.next())
    else fail @error("expected INSTANCE THREAD r|w FIELD...")
  is_write = match mode {
    "r" => false
    "w" => true
    else => fail @error("expected r or w, but found {mode}")
  }

  @packer.begin_action()
  @add_field(first_name)
  while words.next() is some(name) { @add_field(name) }

  thread = @packer.id_of_thread(thread_name)
  id = @packer.end_action(thread, is_write)
  @sources.add(source)
  id
}

inline fn NamedReader.add_field(edit self, name: Str) {
  if @field_ids.get(name) is some(field) { return @packer.add_whole_access(field) }
  (field, piece) = pieces.find(@declared, @field_ids, name) catch e { fail @error(e.message) }
  @packer.add_access(field, piece)
}

inline fn NamedReader.add_step(edit self, instance: u32, action: u32) {
  @packer.add_step(instance, action)
  @end_segment_if_full()
}

fn NamedReader.end_segment_if_full(edit self) {
  if not @packer.is_full() { return }
  @packer.end_segment()
  @sources.clear()
}

fn NamedReader.error(self, message: Str) -> LineError { LineError { line: @line_number, message } }

// An index has four bytes, which is what limits an instance's number.
fn NamedReader.bad_instance(self) -> LineError {
  @error("expected an instance from 0 to {u32.max_value()}")
}

pub fn NamedReader.finish(take self) -> Packed { (take @packer).finish() }
