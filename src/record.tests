fn scalars(sizes: [ByteCount]) -> List<Shape> { sizes.map(size => Shape { size, align: size }) }

expect pack(scalars([1, 8, 2])) == Packing { offsets: [0, 8, 16], size: 24, align: 8 }
expect pack(scalars([8, 2, 1])) == Packing { offsets: [0, 8, 10], size: 16, align: 8 }

type Power = Int where 0 <= it <= 6

test "members are aligned, don't overlap, and have no needless padding" (drawn: [(u8, Power)]) {
  members = drawn.map(((size, power)) => Shape { size: Int(size) + 1, align: 1 << power })
  packing = pack(members)
  var end = 0
  for at, member in members {
    offset = packing.offsets[at]
    expect offset % member.align == 0 and packing.size % member.align == 0
    expect end <= offset < end + member.align
    end = offset + member.size
  }

  expect end <= packing.size < end + packing.align
}

test "pins that overlap form one group" {
  field = Field { name: "", declaration: "", shape: Shape { size: 1, align: 1 } }
  pinned = Record { name: "R", fields: List.filled(6, field), pins: [[5, 3], [1, 4], [4, 5]] }
  expect pinned.pin_leaders() == [0, 1, 2, 1, 1, 1]
}
