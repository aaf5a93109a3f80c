// What it means for a field to be counted once.
part of division

proof fn appears_twice(parts: [Part], a: Int, i: Int, b: Int, j: Int) {
  require 0 <= a <= b < parts.size, 0 <= i < parts[a].fields.size, 0 <= j < parts[b].fields.size
  require parts[a].fields[i] == parts[b].fields[j], a < b or i < j
  claim appearances(parts, parts[a].fields[i]) >= 2
}

pub proof fn each_field_has_one_place(parts: [Part], field_count: Size) {
  require has_each_field_once(parts, field_count)
  claim every id in 0..field_count {
    any part in parts { part.fields.has(id) }
  }

  claim has_no_repeats(parts)

  prove every a, one in parts {
    every b, other in parts {
      every i, x in one.fields {
        every j, y in other.fields { x != y or (a == b and i == j) }
      }
    }
  } by {
    if x == y and (a < b or (a == b and i < j)) { appears_twice(parts, a, i, b, j) }
  }
}
