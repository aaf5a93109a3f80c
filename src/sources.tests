test "each source is found, whatever its size, and nothing else is" {
  var known = Sources(), text = List<u8>(), places = List<Place>()
  for size in 1..=2 * key_bytes {
    known.add(List.filled(size, u8(0)))
    places.push(Place { start: 0, size })
    expect known.find(List.filled(size, u8(0))) == u32(size - 1)
    expect known.find(concat([List.filled(size - 1, u8(0)), "x"])) is none
  }

  text.grow_to(3 * key_bytes, 0)
  places.extend([Place { start: 0, size: 0 }, Place { start: 0, size: 2 * key_bytes + 1 }])
  var ids = List.filled(places.size, u32(0))
  known.find_all(text, places, edit ids)
  expect ids == List.filled_by(2 * key_bytes, id => u32(id)) + [unknown, unknown]
}

test "a full table finds the sources that share a cell, and forgets them when it's cleared" {
  var known = Sources(), text = "", places = List<Place>()
  for id in 0..max_actions {
    source = " t{id} r a"
    known.add(source)
    places.push(Place { start: text.size, size: source.size })
    text.add(source)
  }

  text.add(" ".repeat(key_bytes))
  var ids = List.filled(places.size, u32(0))
  known.find_all(text, places, edit ids)
  expect ids == List.filled_by(max_actions, id => u32(id))
  known.clear()
  expect known.find(" t0 r a") is none
}
