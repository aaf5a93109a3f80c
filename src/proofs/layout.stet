// Why no two members of a layout overlap.
part of layout

proof fn starts_a_line(end: Int, line_bytes: Int, align: Int) {
  require 0 <= end <= Int.max_value(),
    1 <= line_bytes <= Int.max_value(),
    1 <= align <= Int.max_value()
  require line_bytes.is_power_of_two(), align.is_power_of_two()
  claim next_multiple(end, max(line_bytes, align)) >= next_multiple(end, line_bytes)

  prove max(line_bytes, align) % line_bytes == 0
  prove next_multiple(end, max(line_bytes, align)) % line_bytes == 0
}

spec fn next_multiple(n: Int, step: Int) -> Int {
  if step > 0 { (n + step - 1) / step * step } else { n }
}

// Two members of one array, of which b is later in the row.
proof fn neighbors_are_apart(a: Column, b: Column) {
  require a.stride == b.stride, a.size > 0, b.size > 0
  require a.start + a.size <= b.start, b.start + b.size <= a.start + a.stride
  claim are_apart(a, b)

  prove every r in 0..a.row_count {
    every s in 0..b.row_count {
      if r <= s { r * a.stride <= s * a.stride } else { (s + 1) * a.stride <= r * a.stride }
    }
  }
}

// Nothing overlaps so far, and nor would the members from `next` on.
spec fn can_take(
  columns: [Column],
  indexes: Map<Size, Column>,
  members: [Column],
  next: Int,
  end: Int,
) -> Bool {
  all_end_by(columns, indexes, end)
    and none_overlap(columns, indexes)
    and every k, member in members {
      k < next
        or (member.lies_within(0, end)
          and (every column in columns { are_apart(column, member) })
          and (every _, index in indexes { are_apart(index, member) })
          and every j in 0..k { are_apart(members[j], member) })
    }
}

proof fn apart_either_way(a: Column, b: Column) {
  about are_apart(a, b)
  claim are_apart(a, b) == are_apart(b, a)
}

proof fn later_is_apart(a: Column, b: Column, middle: Int, end: Int) {
  require a.lies_within(0, middle), b.lies_within(middle, end)
  claim are_apart(a, b)

  prove every r in 0..a.row_count { r * a.stride <= (a.row_count - 1) * a.stride }
  prove every s in 0..b.row_count { s * b.stride >= 0 }
}

proof fn new_array_is_clear(
  columns: [Column],
  indexes: Map<Size, Column>,
  start: Int,
  members: [Column],
  end: Int,
) {
  require 0 <= start <= end, all_end_by(columns, indexes, start), none_overlap(columns, indexes)
  require every k, member in members {
    member.lies_within(start, end) and every j in 0..k { are_apart(members[j], member) }
  }

  claim can_take(columns, indexes, members, 0, end)

  prove every member in members {
    every column in columns { are_apart(column, member) }
  } by {
    later_is_apart(column, member, start, end)
  }

  prove every member in members {
    every _, index in indexes { are_apart(index, member) }
  } by {
    later_is_apart(index, member, start, end)
  }
}
