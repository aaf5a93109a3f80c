// Builds inputs for the tests of other modules.
import random
import ./cache { Extent, Geometry }
import ./declaration
import ./division { Division, Part, Storage }
import ./excerpt { Builder }
import ./packer { SegmentLimits }
import ./pieces
import ./plain_trace { Line }
import ./record { Record }
import ./replay { Machine }
import ./segment { Segment, Step }
import ./trace { Trace }
import ./traced_array { RecordCount, TracedArray }

pub fn record_of(members: Str, pins: Str = "") -> Record {
  declaration.parse("struct R \{ {members} };\n{pins}")
}

pub fn trace_of(declared: Record, text: Str, limits: SegmentLimits = SegmentLimits {}) -> Trace {
  var builder = Builder(declared, limits: limits)
  builder.add_lines(if text.is_empty() or text.ends_with("\n") { text } else { "{text}\n" })
  Trace(declared, builder.finish())
}

// The lines of a loop that does one thing, such as "t r x y", to each instance from `from` up to
// `to`.
pub fn loop_over(from: Int, to: Int, action: Str) -> Text {
  List.filled_by(to - from, n => "{from + n} {action}\n").join("")
}

pub fn steps_of(segment: Segment) -> List<Step> {
  var steps = List<Step>()
  segment.all_steps(step => steps.push(step))
  steps
}

// Unpacks a trace's segments, or its sample, into what the plain reader gives.
pub fn lines_of(declared: Record, traced: Trace, segments: [Segment]) -> List<Line> {
  segments.flat_map(segment => steps_of(segment).map(step => {
    action = segment.actions.at(step.action)
    Line {
      instance: step.instance,
      thread: traced.thread_names[action.thread],
      is_write: action.is_write,
      fields: action.fields.map(id => Int(id)),
      bytes: List.filled_by(action.fields.size, k => {
        touched = action.pieces.get(k) else pieces.whole(declared.fields[action.fields[k]])
        List.filled_by(touched.size, byte => touched.offset + Int(byte))
      }),
    }
  }))
}

// Limits that cut even a short trace into several segments, or else the usual ones.
pub fn random_limits(edit rng: random.Rng) -> SegmentLimits {
  if rng.below(3) == 0 { return SegmentLimits {} }
  SegmentLimits { steps: 1 + rng.below(60), actions: 1 + rng.below(8) }
}

// Has fields named f0, f1 and so on. The even ones have one item, and the odd ones have two.
pub fn numbered_record(field_count: Size) -> Record {
  record_of(List.filled_by(field_count, id => "short f{id}[{1 + id % 2}];").join(" "))
}

// A trace of a numbered record, in all the ways that one may be written.
pub fn untidy_text(field_count: Size, edit rng: random.Rng) -> Text {
  has_pieces = rng.below(2) == 0
  sources = List.filled_by(1 + rng.below(30), _ => {
    var words: List<Text> = [
      "{["t", "wörker", "t#"][rng.below(3)]}{rng.below(3)}",
      ["r", "w"][rng.below(2)],
    ]
    for _ in 0..=rng.below([2, 6, 40][rng.below(3)]) {
      id = rng.below(field_count)
      is_piece = has_pieces and rng.below(3) == 0
      words.push(if is_piece { "f{id}[{rng.below(1 + id % 2)}]" } else { "f{id}" })
    }

    if rng.below(3) > 0 { return " " + words.join(" ") }
    words.map(word => "{[" ", " ", "\t", "  "][rng.below(4)]}{word}").join("")
      + ["", " "][rng.below(2)]
  })

  var text = ""
  bits = rng.below(33)
  for _ in 0..rng.below(300) {
    if rng.below(20) == 0 {
      text.add(["\n", " \t\r\n", "# 1 t r f0\n", " ", "00", "000000000000"][rng.below(6)])
    }

    instance = rng.below(1 << (if rng.below(2) == 0 { bits } else { rng.below(bits + 1) }))
    text.add("{instance}{sources[rng.below(1 + rng.below(sources.size))]}")
    text.add(if rng.below(10) == 0 { "\r\n" } else { "\n" })
  }

  text
}

// An array of a record, and a trace of addresses in and around it, written in all the ways allowed.
pub data AddressCase { start: u64, count: RecordCount, array: TracedArray, text: Text }

pub fn random_addresses(declared: Record, edit rng: random.Rng) -> AddressCase {
  count: RecordCount = 1 + rng.below(20)
  bytes = count * declared.size()
  last_start = u64.max_value() - u64(bytes - 1)
  start = [0, u64(rng.below(1 << 40)), last_start][rng.below(3)]
  var text = ""
  for _ in 0..rng.below(60) {
    if rng.below(10) == 0 {
      text.add(["\n", " \t\r\n", "# L 0,4\n", " ==7== L 0,4\n", "\t--41-- L 0,4\n"][rng.below(5)])
    }

    // An address just past one end of memory is moved to the other, which is outside the array.
    address = start +% u64(rng.below(bytes + 40)) -% 20
    digits = if rng.below(2) == 0 { address.hex(1) } else { address.hex(16).upper_ascii() }
    size = 1 + rng.below([2, 16, 3 * declared.size()][rng.below(3)])
    thread = ["", " ", "main ", "wörker\t", " L  ", "--41- "][rng.below(6)]
    text.add(
      "{thread}{["L", "S", "M", "I "][rng.below(4)]} {["", "0x"][rng.below(2)]}{digits},{size}"
    )
    text.add(["\n", "\n", " \n", "\r\n"][rng.below(4)])
  }

  AddressCase {
    start,
    count,
    array: TracedArray.of(declared, start, count) else panic("it fits"),
    text,
  }
}

pub fn machine_of(sets: Extent, ways: Extent, line_bytes: Extent) -> Machine {
  Machine { geometry: Geometry { sets, ways, line_bytes }, fetch_price: 40, invalidation_price: 40 }
}

// A small record with pins, a trace of it, and a cache that's small enough to overflow.
pub data Case { declared: Record, text: Text, traced: Trace, machine: Machine }

const types: List<Text> = ["char", "short", "int", "double", "long double", "alignas(32) char"]

pub fn random_case(edit rng: random.Rng, has_pieces: Bool = false) -> Case {
  field_count = 1 + rng.below(7)
  var members = "", pins = "", text = "", counts = List<Int>()
  for id in 0..field_count {
    item = types[rng.below(types.size)]
    counts.push(1 + rng.below(if has_pieces { 12 } else { 3 }))
    members.add("{item} f{id}[{counts[id]}]; ")
    if rng.below(6) == 0 { pins.add("#pragma pin(f{id}, f{rng.below(field_count)})\n") }
  }

  // Each loop visits some of the instances, and its lines are mixed with those of the others.
  thread_count = 1 + rng.below(4)
  loops = List.filled_by(1 + rng.below(5), _ => {
    names = List.filled_by(1 + rng.below(4), _ => {
      id = rng.below(field_count)
      if has_pieces and rng.below(3) > 0 { "f{id}[{rng.below(counts[id])}]" } else { "f{id}" }
    })

    ("t{rng.below(thread_count)} {["r", "w"][rng.below(2)]} {names.join(" ")}", 1 << rng.below(5))
  })

  instance_count = 1 + rng.below(80)
  for _ in 0..rng.below(100) {
    (action, stride) = loops[rng.below(loops.size)]
    text.add("{rng.below(instance_count) / stride * stride} {action}\n")
  }

  declared = record_of(members, pins)
  machine = machine_of(1 << rng.below(4), 1 + rng.below(4), 1 << rng.below(8))
  limits = SegmentLimits { steps: 1 + text.size % 128 }
  Case { declared, traced: trace_of(declared, text, limits), text, machine }
}

// Returns any division that has each field once. It takes no notice of pins.
pub fn random_division(field_count: Size, edit rng: random.Rng) -> Division {
  var ids = List.filled_by(field_count, id => Size(id)), parts = List<Part>()
  if rng.below(2) == 0 { rng.shuffle(edit ids) }
  for id in ids {
    if parts.is_empty() or rng.below(3) == 0 { parts.push(Part { fields: [] }) }
    parts[rng.below(parts.size)].fields.push(id)
  }

  parts.retain(part => not part.fields.is_empty())
  host = parts[rng.below(parts.size)].fields[0]
  for edit part in parts {
    choices: [Storage; 3] = [:direct, :index_array, :index_beside(host)]
    part.storage = choices[rng.below(if part.fields.has(host) { 1 } else { 3 })]
  }

  Division { parts }
}

// Every way to put the fields in direct parts.
pub fn partitions(field_count: Size) -> List<Division> {
  var all: List<Division> = [Division { parts: [] }]
  for id in 0..field_count {
    all = all.flat_map(divided => List.filled_by(divided.parts.size + 1, at => {
      var parts = divided.parts
      if at == parts.size { parts.push(Part { fields: [] }) }
      parts[at].fields.push(id)
      Division { parts }
    }))
  }

  all
}
