// Consecutive lines of a trace, once they've been read.
import ./address_reader { AddressReader, Unused }
import ./named_reader { NamedReader }
import ./packer { Packed, SegmentLimits }
import ./record { Record }
import ./segment { Segment, ThreadId }
import ./traced_array { TracedArray }

// Lines and threads are numbered as if the excerpt were the whole trace.
pub data Excerpt {
  segments: List<Segment> = [],
  thread_ids: Map<Text, ThreadId> = Map(),
  line_count: Int = 0,
  unused: Unused? = none,  // if the lines give addresses
}

// Adds the lines that come next.
pub fn Excerpt.append(edit self, take next: Excerpt) {
  new_ids = next.thread_ids.map((name, _) => {
    free_id = @thread_ids.size
    ThreadId(@thread_ids.get_or_insert(name, free_id))
  })

  if next.unused is some(more) {
    had = @unused else Unused {}
    @unused = Unused {
      outside: had.outside + more.outside,
      in_padding: had.in_padding + more.in_padding,
    }
  }

  @line_count += next.line_count
  for edit segment in next.segments { segment.renumber_threads(new_ids) }
  @segments.append(take next.segments)
}

// Makes an excerpt, by passing its lines to the reader for their format.
pub type Builder = names(NamedReader) | addresses(AddressReader)

// There's an array if the lines give addresses.
pub fn Builder.new(
  declared: Record,
  take array: TracedArray? = none,
  limits: SegmentLimits = SegmentLimits {},
) -> Builder {
  match take array {
    some(located) => :addresses(AddressReader(declared, located, limits))
    none => :names(NamedReader(declared, limits))
  }
}

// Takes lines that each end in LF or CR LF.
pub fn Builder.add_lines(edit self, text: [u8]) {
  match edit self {
    :names(reader) => reader.add_lines(text)
    :addresses(reader) => reader.add_lines(text)
  }
}

// Takes a line without its ending.
pub fn Builder.add_line(edit self, line: [u8]) {
  match edit self {
    :names(reader) => reader.add_line(line)
    :addresses(reader) => reader.add_line(line)
  }
}

pub fn Builder.finish(take self) -> Excerpt {
  match take self {
    :names(reader) => {
      line_count = reader.line_number
      Packed { segments, thread_ids } = reader.finish()
      Excerpt { segments, thread_ids, line_count }
    }
    :addresses(reader) => {
      (line_count, unused) = (reader.line_number, reader.unused)
      Packed { segments, thread_ids } = reader.finish()
      Excerpt { segments, thread_ids, line_count, unused }
    }
  }
}
