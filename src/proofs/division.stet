// What it means for a field to be counted once.
part of division

proof fn appears_somewhere(parts: [Part], id: FieldId) {
  claim appearances(parts, id) >= 0
  claim (appearances(parts, id) > 0) == any part in parts { part.fields.has(id) }

  if parts.size > 0 { appears_somewhere(parts[..parts.size - 1], id) }
}

proof fn appears_twice(parts: [Part], a: Int, i: Int, b: Int, j: Int) {
  require 0 <= a <= b < parts.size, 0 <= i < parts[a].fields.size, 0 <= j < parts[b].fields.size
  require parts[a].fields[i] == parts[b].fields[j], a < b or i < j
  claim appearances(parts, parts[a].fields[i]) >= 2

  id = parts[a].fields[i]
  fields = parts[b].fields
  appears_somewhere(parts[..b], id)
  appears_somewhere(parts[b + 1..], id)
  prove parts == parts[..b] + [parts[b]] + parts[b + 1..]
  prove appearances(parts, id)
    == appearances(parts[..b], id)
      + fields.count(field => field == id)
      + appearances(parts[b + 1..], id)
  prove fields.count(field => field == id)
    == fields[..j].count(field => field == id) + fields[j..].count(field => field == id)
  prove fields[j..].count(field => field == id) >= 1
  prove if a == b { fields[..j].count(field => field == id) >= 1 }
}

pub proof fn each_field_has_one_place(parts: [Part], field_count: Size) {
  require has_each_field_once(parts, field_count)
  claim every id in 0..field_count {
    any part in parts { part.fields.has(id) }
  } by {
    appears_somewhere(parts, id)
  }

  claim has_no_repeats(parts)

  prove every a, one in parts {
    every b, other in parts {
      every i, x in one.fields {
        every j, y in other.fields { x != y or (a == b and i == j) }
      }
    }
  } by {
    if x == y and (a < b or (a == b and i < j)) { appears_twice(parts, a, i, b, j) }
    if x == y and (b < a or (a == b and j < i)) { appears_twice(parts, b, j, a, i) }
  }
}
