// Builds inputs for the tests of other modules.
import random
import ./cache { Extent, Geometry }
import ./declaration
import ./division { Division, Part, Storage }
import ./record { Record }
import ./replay { Machine }
import ./trace { Trace }

pub fn record_of(members: Str, pins: Str = "") -> Record {
  declaration.parse("struct R \{ {members} };\n{pins}")
}

pub fn trace_of(declared: Record, text: Str) -> Trace {
  var builder = trace.Builder.new(declared)
  for line in text.lines() { builder.add_line(line) }
  builder.finish()
}

pub fn machine_of(sets: Extent, ways: Extent, line_bytes: Extent) -> Machine {
  Machine { geometry: Geometry { sets, ways, line_bytes }, fetch_price: 40, invalidation_price: 40 }
}

// A small record with pins, a trace of it, and a cache that's small enough to overflow.
pub data Case { declared: Record, text: Text, traced: Trace, machine: Machine }

const types: List<Text> = ["char", "short", "int", "double", "long double", "alignas(32) char"]

pub fn random_case(edit rng: random.Rng) -> Case {
  field_count = 1 + rng.below(7)
  var members = "", pins = "", text = ""
  for id in 0..field_count {
    members.add("{types[rng.below(types.size)]} f{id}[{1 + rng.below(3)}]; ")
    if rng.below(6) == 0 { pins.add("#pragma pin(f{id}, f{rng.below(field_count)})\n") }
  }

  // Each loop visits some of the instances, and its lines are mixed with those of the others.
  thread_count = 1 + rng.below(4)
  loops = List.filled_by(1 + rng.below(5), _ => {
    names = List.filled_by(1 + rng.below(4), _ => "f{rng.below(field_count)}")
    ("t{rng.below(thread_count)} {["r", "w"][rng.below(2)]} {names.join(" ")}", 1 << rng.below(5))
  })

  instance_count = 1 + rng.below(80)
  for _ in 0..rng.below(100) {
    (action, stride) = loops[rng.below(loops.size)]
    text.add("{rng.below(instance_count) / stride * stride} {action}\n")
  }

  declared = record_of(members, pins)
  machine = machine_of(1 << rng.below(4), 1 + rng.below(4), 1 << rng.below(8))
  Case { declared, traced: trace_of(declared, text), text, machine }
}

// Returns any division that has each field once. It takes no notice of pins.
pub fn random_division(field_count: Size, edit rng: random.Rng) -> Division {
  var ids = List.filled_by(field_count, id => Size(id)), parts = List<Part>()
  if rng.below(2) == 0 { rng.shuffle(edit ids) }
  for id in ids {
    if parts.is_empty() or rng.below(3) == 0 { parts.push(Part { fields: [] }) }
    parts[rng.below(parts.size)].fields.push(id)
  }

  parts.retain(part => not part.fields.is_empty())
  host = parts[rng.below(parts.size)].fields[0]
  for edit part in parts {
    choices: [Storage; 3] = [:direct, :index_array, :index_beside(host)]
    part.storage = choices[rng.below(if part.fields.has(host) { 1 } else { 3 })]
  }

  Division { parts }
}
