// Builds records and traces for the tests of other modules.
import ./declaration
import ./record { Record }
import ./trace { Trace }

pub fn record_of(members: Str, pins: Str = "") -> Record {
  declaration.parse("struct R \{ {members} };\n{pins}")
}

pub fn trace_of(declared: Record, text: Str) -> Trace {
  var builder = trace.Builder.new(declared)
  for line in text.lines() { builder.add_line(line) }
  builder.finish()
}
