// A division on one line, as in `x y | mass | name notes @x`. Bars separate the parts. A part that
// ends in @x has its index beside the field x, and one that ends in a bare @ has it in an array of
// its own.
import ./division { Division, Flaw, Part, Storage }
import ./record { FieldId, Record }

pub data NotationError { message: Text }

pub fn format(declared: Record, divided: Division) -> Text {
  parts = divided.parts.map(part => {
    names = part.fields.map(id => declared.fields[id].name).join(" ")
    match part.storage {
      :direct => names
      :index_array => "{names} @"
      :index_beside(host) => "{names} @{declared.fields[host].name}"
    }
  })

  parts.join(" | ")
}

pub fn parse(declared: Record, text: Str) -> Division {
  claim if succeeds { division.is_sound(result, declared) }

  ids = declared.ids_by_name()
  divided = Division { parts: text.split('|').map(part => parse_part(ids, part)) }
  if divided.flaw(declared) is some(flaw) {
    fail NotationError { message: explain(declared, flaw) }
  }

  divided
}

fn parse_part(ids: Map<Text, FieldId>, text: Str) -> Part {
  (names, index) = text.cut('@')
  storage: Storage = match index {
    none => :direct
    some(host) => if host.is_blank() { :index_array } else { :index_beside(find(ids, host.trim())) }
  }

  Part { fields: names.words().map(name => find(ids, name)), storage }
}

fn find(ids: Map<Text, FieldId>, name: Str) -> FieldId {
  ids.get(name) else fail NotationError { message: "the record has no field {name}" }
}

fn explain(declared: Record, flaw: Flaw) -> Text {
  fields = declared.fields
  match flaw {
    :empty_part => "a part has no fields"
    :unknown_field => panic("every id came from the record")
    :missing(id) => "{fields[id].name} is in no part"
    :repeated(id) => "{fields[id].name} appears more than once"
    :split_pin(a, b) => "{fields[a].name} and {fields[b].name} are pinned together"
    :bad_index_host(id) => "{fields[id].name} is behind an index, so it can't have one beside it"
  }
}
