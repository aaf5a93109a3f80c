// Why no two members of a layout overlap.
part of layout

proof fn starts_a_line(end: Int, line_bytes: Int, align: Int) {
  require 0 <= end <= Int.max_value(),
    1 <= line_bytes <= Int.max_value(),
    1 <= align <= Int.max_value()
  require line_bytes.is_power_of_two(), align.is_power_of_two()
  claim next_multiple(end, max(line_bytes, align)) >= next_multiple(end, line_bytes)

  prove max(line_bytes, align) % line_bytes == 0
  prove next_multiple(end, max(line_bytes, align)) % line_bytes == 0
}

spec fn next_multiple(n: Int, step: Int) -> Int {
  if step > 0 { (n + step - 1) / step * step } else { n }
}

// Two members of one array, of which b is later in the row.
proof fn neighbors_are_apart(a: Column, b: Column) {
  require a.stride == b.stride, a.size > 0, b.size > 0
  require a.start + a.size <= b.start, b.start + b.size <= a.start + a.stride
  claim are_apart(a, b)

  prove every r in 0..a.row_count {
    every s in 0..b.row_count {
      if r <= s { r * a.stride <= s * a.stride } else { (s + 1) * a.stride <= r * a.stride }
    }
  }
}
