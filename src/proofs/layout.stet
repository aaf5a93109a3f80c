// Why no two members of a layout overlap.
part of layout

proof fn starts_a_line(end: Int, line_bytes: Int, align: Int) {
  require 0 <= end <= Int.max_value(),
    1 <= line_bytes <= Int.max_value(),
    1 <= align <= Int.max_value()
  require line_bytes.is_power_of_two(), align.is_power_of_two()
  claim next_multiple(end, max(line_bytes, align)) >= next_multiple(end, line_bytes)

  prove max(line_bytes, align) % line_bytes == 0
}

spec fn next_multiple(n: Int, step: Int) -> Int {
  if step > 0 { (n + step - 1) / step * step } else { n }
}

// Two members of one array, of which b is later in the row.
proof fn neighbors_are_apart(a: Column, b: Column) {
  require a.stride == b.stride, a.size > 0, b.size > 0
  require a.start + a.size <= b.start, b.start + b.size <= a.start + a.stride
  claim are_apart(a, b)
}

// Nothing overlaps so far, and nor would the members from `next` on.
spec fn can_take(
  columns: [Column],
  indexes: Map<Size, Column>,
  members: [Column],
  next: Int,
  end: Int,
) -> Bool {
  all_end_by(columns, indexes, end)
    and none_overlap(columns, indexes)
    and every k, member in members {
      k < next
        or (member.lies_within(0, end)
          and (every column in columns { are_apart(column, member) })
          and (every _, index in indexes { are_apart(index, member) })
          and every j in 0..k { are_apart(members[j], member) })
    }
}

proof fn apart_either_way(a: Column, b: Column) {
  about are_apart(a, b)
  claim are_apart(a, b) == are_apart(b, a)
}

proof fn new_array_is_clear(
  columns: [Column],
  indexes: Map<Size, Column>,
  start: Int,
  members: [Column],
  end: Int,
) {
  require 0 <= start <= end, all_end_by(columns, indexes, start), none_overlap(columns, indexes)
  require every k, member in members {
    member.lies_within(start, end) and every j in 0..k { are_apart(members[j], member) }
  }

  claim can_take(columns, indexes, members, 0, end)
}

spec fn lists_guests(hosted: [List<Size>], parts: [Part], homes: [Size], below: Int) -> Bool {
  (every at, guests in hosted {
    every guest in guests {
      guest < parts.size
        and parts[guest].storage is :index_beside(host)
        and host < homes.size
        and homes[host] == at
    }
  })
    and every guest, part in parts {
      if guest < below and part.storage is :index_beside(host) {
        host < homes.size
          and homes[host] < hosted.size
          and any each in hosted[homes[host]] { each == guest }
      }
    }
}

proof fn hosts_are_direct(parts: [Part], homes: [Size], hosted: [List<Size>]) {
  require division.can_be_stored(parts), are_homes(parts, homes)
  require hosted.size == parts.size, lists_guests(hosted, parts, homes, parts.size)
  claim every at, guests in hosted { guests.size == 0 or parts[at].storage is :direct }
}

spec fn has_given_fields(
  now: [Column],
  before: [Column],
  fields: [FieldId],
  members: [Column],
) -> Bool {
  now.size == before.size and fields.size <= members.size and every id, column in now {
    (column == before[id] and every field in fields { field != id })
      or any k, field in fields { field == id and column == members[k] }
  }
}

spec fn has_given_indexes(
  now: Map<Size, Column>,
  before: Map<Size, Column>,
  guests: [Size],
  members: [Column],
) -> Bool {
  (every part: Size { now.has(part) == (before.has(part) or guests.has(part)) })
    and every part, index in now { before.get(part) == index or members.has(index) }
}
