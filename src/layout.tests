import ./helpers { record_of, trace_of }

// There are 100 instances, of which only 7 and 99 touch c.
fn layout_with(storage: division.Storage) -> Layout {
  declared = record_of("char a; double b; short c[5];")
  traced = trace_of(declared, "99 t r c\n0 t r a b\n7 t w c\n8 t r a")
  parts: List<Part> = [Part { fields: [1, 0] }, Part { fields: [2], storage }]
  Layout(declared, traced, Division { parts }, 128)
}

test "arrays follow one another, each from the start of a line" {
  placed = layout_with(:direct)
  expect placed.columns.map(column => (column.start, column.stride))
    == [(8, 16), (0, 16), (1664, 10)]
  expect placed.bytes == 2600 and placed.indexes.is_empty()
}

test "an index can fit in its host's padding" {
  placed = layout_with(:index_beside(0))
  expect placed.indexes.get(1) == Column { start: 12, stride: 16, size: 4, row_count: 100 }
  expect placed.arrays == [Array { stride: 16, row_count: 100 }, Array { stride: 10, row_count: 2 }]
  expect placed.bytes == 1620
}

test "an index's own array comes before its part" {
  placed = layout_with(:index_array)
  expect placed.indexes.get(1) == Column { start: 1664, stride: 4, size: 4, row_count: 100 }
  expect placed.columns[2].start == 2176 and placed.bytes == 2020
}

test "rows go to the instances that touch the part, in order" (has_row: List<Bool>, skipped: u8) {
  marks = List.filled(skipped, false) + has_row
  lines = List.filled_by(marks.size, n => "{n} t r {if marks[n] { "a" } else { "b" }}")
  rows = Rows(trace_of(record_of("int a, b;"), lines.reversed().join("\n")), [0])
  expect rows.count == marks.count(mark => mark)
  for n, mark in marks {
    if mark {
      expect rows.row_of(n) == marks[..n].count(earlier => earlier)
    }
  }
}
