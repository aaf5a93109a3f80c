// Reads a trace from a file or from standard input.
import io
import ./record { Record }
import ./trace { Builder, Trace }

const byte_order_mark = "\u{feff}"

pub fn read(declared: Record, path: Path?) -> Trace {
  var reader = io.reader_or_stdin(path), builder = Builder(declared)
  _ = reader.fill(byte_order_mark.size)
  if reader.buffered().starts_with(byte_order_mark) { reader.skip(byte_order_mark.size) }
  read_lines(edit reader, edit builder)
  builder.finish()
}

fn read_lines(edit reader: io.Reader, edit builder: Builder) {
  var searched = 0
  while reader.fill(searched + 1) > searched {
    text = reader.buffered()
    end = text[searched..].find_last('\n').map(feed => searched + feed + 1) else 0
    searched = text.size - end
    builder.add_lines(text[..end])
    reader.skip(end)
  }

  if searched > 0 { builder.add_line(reader.buffered()) }
}
