// A division of a record into parts, each of which becomes an array, and the check that one is
// sound.
import ./record { FieldId, Record }

part proofs/division

// A direct part has a row for every instance. The others have rows only for the instances that
// touch them, and find a row by an index. That index is either in an array of its own, or is added
// to the direct part that has the given field.
pub type Storage = direct | index_array | index_beside(FieldId)

// The fields are in the order that they have in memory.
pub data Part { fields: List<FieldId>, storage: Storage = :direct }

pub data Division { parts: List<Part> }

pub type Flaw =
  | empty_part
  | unknown_field
  | missing(FieldId)
  | repeated(FieldId)
  | split_pin(FieldId, FieldId)
  | bad_index_host(FieldId)

// Returns the record as it was declared, in one array.
pub fn original(declared: Record) -> Division {
  claim is_sound(result, declared)
  claim result.parts.size == 1 and every at, id in result.parts[0].fields { id == at }

  fields = List.filled_by(declared.fields.size, id => Size(id))

  prove every id in 0..fields.size { fields.has(id) }
  Division { parts: [Part { fields }] }
}

pub spec fn has_each_field_once(parts: [Part], field_count: Int) -> Bool {
  (every part in parts {
    every id in part.fields { id < field_count }
  }) and (every id in 0..field_count { appearances(parts, id) == 1 })
}

spec fn appearances(parts: [Part], id: Int) -> Int {
  parts.sum(part => part.fields.count(field => field == id))
}

pub spec fn keeps_pins(parts: [Part], pins: [List<FieldId>]) -> Bool {
  every pin in pins {
    every part in parts {
      every a in pin {
        every b in pin { part.fields.has(a) == part.fields.has(b) }
      }
    }
  }
}

// A part has fields, and an index that's beside a field can be reached without another index.
pub spec fn can_be_stored(parts: [Part]) -> Bool {
  every part in parts {
    part.fields.size > 0
      and if part.storage is :index_beside(host) {
        any other in parts { other.fields.has(host) and other.storage is :direct }
      }
  }
}

pub spec fn is_sound(divided: Division, declared: Record) -> Bool {
  has_each_field_once(divided.parts, declared.fields.size)
    and keeps_pins(divided.parts, declared.pins)
    and can_be_stored(divided.parts)
}

// Returns the first reason why this isn't a division of the record, or none if it is one.
pub fn Division.flaw(self, declared: Record) -> Flaw? {
  claim (result is none) == is_sound(self, declared)

  if coverage_flaw(@parts, declared.fields.size) is some(flaw) { return flaw }
  if pin_flaw(@parts, declared.pins) is some(flaw) { return flaw }

  homes = @homes(declared.fields.size)
  for part in @parts {
    if part.fields.is_empty() { return :empty_part }
    if part.storage is :index_beside(host) {
      home = homes.get(host) else return :unknown_field
      if @parts[home].storage != :direct { return :bad_index_host(host) }
    }
  }

  none
}

fn coverage_flaw(parts: [Part], field_count: Size) -> Flaw? {
  claim (result is none) == has_each_field_once(parts, field_count)

  var counts = List.filled(field_count, 0)
  for done, part in parts {
    invariant every id in 0..field_count { counts[id] == appearances(parts[..done], id) }

    for at, field in part.fields {
      invariant every id in 0..field_count {
        counts[id] == appearances(parts[..done], id) + part.fields[..at].count(each => each == id)
      }

      if field >= field_count { return :unknown_field }
      counts[field] += 1
    }
  }

  for id in 0..field_count {
    if counts[id] == 0 { return :missing(id) }
    if counts[id] > 1 { return :repeated(id) }
  }

  none
}

fn pin_flaw(parts: [Part], pins: [List<FieldId>]) -> Flaw? {
  claim (result is none) == keeps_pins(parts, pins)

  for pin in pins {
    for part in parts {
      inside = pin.first_where(id => part.fields.has(id)) else continue
      outside = pin.first_where(id => not part.fields.has(id)) else continue
      return :split_pin(inside, outside)
    }
  }

  none
}

// Returns the position of each field's part. Every field has to be in exactly one.
pub fn Division.homes(self, field_count: Size) -> List<Size> {
  claim result.size == field_count
  claim if has_each_field_once(@parts, field_count) { are_homes(@parts, result) }

  proof if has_each_field_once(@parts, field_count) {
    each_field_has_one_place(@parts, field_count)
  }

  var homes = List.filled(field_count, Size(0))
  for at, part in @parts {
    invariant if has_no_repeats(@parts) {
      every k in 0..at {
        every id in @parts[k].fields { id < field_count and homes[id] == k }
      }
    }

    for id in part.fields { homes[id] = at }
  }

  homes
}

pub spec fn are_homes(parts: [Part], homes: [Size]) -> Bool {
  (every id, home in homes { home < parts.size and parts[home].fields.has(id) })
    and every at, part in parts {
      every id in part.fields { id < homes.size and homes[id] == at }
    }
}

pub spec fn has_no_repeats(parts: [Part]) -> Bool {
  every a, one in parts {
    every b, other in parts {
      every i, x in one.fields {
        every j, y in other.fields { x != y or (a == b and i == j) }
      }
    }
  }
}
