// Reads a trace from a file or from standard input. A large file is read on all cores, in ranges.
import cores
import io
import ./excerpt { Builder, Excerpt }
import ./lines { LineError }
import ./record { Record }
import ./trace { Trace }
import ./traced_array { TracedArray }

const byte_order_mark = "\u{feff}"

const usual_range_bytes = 4 << 20

// There's an array if the lines give addresses, and no path for standard input.
pub fn read(
  declared: Record,
  array: TracedArray?,
  path: Path?,
  range_bytes: Int = usual_range_bytes,
) -> Trace {
  require range_bytes > byte_order_mark.size

  redirected = if path is none { io.open_stdin() } else { none }
  var reader = if redirected is some(file) { file.reader() } else { io.reader_or_stdin(path) }
  is_large = (reader.size() else 0) > range_bytes
  whole = if is_large and path is some(named) {
    read_ranges(declared, array, io.open(named), range_bytes)
  } else if is_large and redirected is some(file) {
    read_ranges(declared, array, file, range_bytes)
  } else {
    read_lines(declared, array, edit reader)
  }

  Trace(declared, whole)
}

// Each range has the lines that begin in it. If the file grows meanwhile, the rest isn't read.
fn read_ranges(declared: Record, array: TracedArray?, file: io.File, range_bytes: Int) -> Excerpt {
  size = file.size()
  all = cores.fold(
    List.filled_by(size.ceil_div(range_bytes), k => k * range_bytes),
    :in_order,
    Excerpt {},
    from => read_range(declared, array, file, size, from, from + range_bytes),
    (edit whole, take range) => match take range {
      :lines(next) => whole.append(next)
      :mistake(e) => fail LineError { ..e, line: whole.line_count + e.line }
    },
  )

  // A range that began after the file was cut short would have seen nothing wrong.
  if file.size() < size { fail file.error(:busy) }
  all
}

// A mistake's line number isn't known until the ranges before it have been read.
type Range = lines(Excerpt) | mistake(LineError)

fn read_range(
  declared: Record,
  array: TracedArray?,
  file: io.File,
  size: Size,
  from: Int,
  to: Int,
) -> Range {
  at = max(from - 1, 0)
  var reader = file.reader(at, size - at)
  if from > 0 { skip_line(edit reader, to) }
  found = read_lines(declared, array, edit reader, to) catch LineError(e) { return :mistake(e) }
  :lines(found)
}

// Skips past the next line feed, or at least as far as `to`.
fn skip_line(edit reader: io.Reader, to: Int) {
  while reader.position() < to and reader.fill(1) > 0 {
    if reader.buffered().find('\n') is some(feed) { return reader.skip(feed + 1) }
    reader.skip(reader.buffered().size)
  }
}

// Reads the lines that begin before `to`.
fn read_lines(
  declared: Record,
  array: TracedArray?,
  edit reader: io.Reader,
  to: Int = Int.max_value(),
) -> Excerpt {
  var builder = Builder(declared, array)
  if reader.position() == 0 {
    _ = reader.fill(byte_order_mark.size)
    if reader.buffered().starts_with(byte_order_mark) { reader.skip(byte_order_mark.size) }
  }

  var searched = 0
  while reader.position() < to {
    if reader.fill(searched + 1) == searched {
      if searched > 0 { builder.add_line(reader.buffered()) }
      break
    }

    text = reader.buffered()
    end = end_of_lines(text, searched, to - reader.position())
    searched = text.size - end
    builder.add_lines(text[..end])
    reader.skip(end)
  }

  builder.finish()
}

// Returns the end of the last whole line that begins before `to`, or 0 if there's none. There's no
// line feed before `searched`.
fn end_of_lines(text: [u8], searched: Int, to: Int) -> Int {
  last_byte = max(searched, min(to - 1, text.size))
  if text[last_byte..].find('\n') is some(feed) { return last_byte + feed + 1 }
  text[searched..last_byte].find_last('\n').map(feed => searched + feed + 1) else 0
}
