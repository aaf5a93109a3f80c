import random
import ./declaration

const header = `
  typedef struct { uint8_t ttl; double rtt; } Hop;
  struct Route { char tag; Hop last, *first; alignas(32) short via[3]; };
  struct R { int key; uint16_t grid[3][40]; Hop hops[8], *next, *some[2]; struct Route route; };
  `

fn found(name: Str, source: Str = header) -> (Int, Int, Int) {
  declared = declaration.parse(source)
  (id, piece) = find(declared, declared.ids_by_name(), name)
  (id, piece.offset, piece.size)
}

fn refusal(name: Str) -> Text {
  _ = found(name) catch PieceError(e) { return e.message }
  "accepted"
}

test "a piece has the bytes that C gives it" {
  expect found("grid") == (1, 0, 240)
  expect found("grid[1]") == (1, 80, 80)
  expect found("grid[1][2]") == (1, 84, 2)
  expect found("grid[0][010]") == (1, 20, 2)
  expect found("hops[7]") == (2, 112, 16)
  expect found("hops[2].rtt") == (2, 40, 8)
  expect found("some[1]") == (4, 8, 8)
  expect found("route.last.rtt") == (5, 16, 8)
  expect found("route.via[2]") == (5, 36, 2)
}

test "a piece that the field doesn't have is refused" {
  expect refusal("gone[1]") == "the record has no field gone[1]"
  expect refusal("grid[3]") == "expected a subscript of grid from 0 to 2"
  expect refusal("grid[0][40]") == "expected a subscript of grid[0] from 0 to 39"
  expect refusal("grid[0][0][0]") == "grid[0][0] isn't an array"
  expect refusal("key[0]") == "key isn't an array"
  expect refusal("route[0]") == "route isn't an array"
  expect refusal("key.x") == "key isn't a struct"
  expect refusal("hops.rtt") == "hops is an array, and needs a subscript"
  expect refusal("hops[1].key") == "hops[1] has no member .key"
}

test "a pointer has no pieces" {
  expect refusal("next[0]") == "next isn't an array"
  expect refusal("next.rtt") == "next isn't a struct"
  expect refusal("some[0].rtt") == "some[0] isn't a struct"
  expect refusal("route.first.rtt") == "route.first isn't a struct"
  expect refusal("next->rtt") == "the record has no field next->rtt"
}

test "a piece that's badly written is refused" {
  expect refusal("grid[{each("", "-1", "+1", "0x1", "1,2", "é", "[1", "99999999999999999999")}]")
    == "expected a subscript of grid from 0 to 2"
  expect refusal("grid[1") == "expected ] after grid[1"
  expect refusal("hops[1]rtt") == "expected [ or . after hops[1], but found rtt"
  expect refusal("route.") == "route has no member ."
  expect refusal("route..tag") == "route has no member ."
  expect refusal(".tag") == "the record has no field .tag"
}

// A type, with every piece of it as (name, offset, size). The first piece is all of it.
data Drawn { name: Text, align: Int, pieces: List<(Text, Int, Int)> }

fn Drawn.size(self) -> Int { @pieces[0].2 }

// Returns a struct of the given types and its source, placing its members a byte at a time.
fn draw_struct(types: [Drawn], edit rng: random.Rng) -> (Drawn, Text) {
  var source = "", pieces = List<(Text, Int, Int)>(), next = 0, align = 1
  for k in 0..=rng.below(3) {
    var member = types[rng.below(types.size)], brackets = ""
    for _ in 0..rng.below(if member.size() > 50 { 1 } else { 3 }) {
      count = 1 + rng.below(3)
      brackets = "[{count}]{brackets}"
      var items: List<(Text, Int, Int)> = [("", 0, count * member.size())]
      for n in 0..count {
        for (name, offset, size) in member.pieces {
          items.push(("[{n}]{name}", n * member.size() + offset, size))
        }
      }

      member.pieces = items
    }

    source.add("{member.name} m{k}{brackets}; ")
    while next % member.align != 0 { next += 1 }
    for (name, offset, size) in member.pieces { pieces.push((".m{k}{name}", next + offset, size)) }
    next += member.size()
    align = max(align, member.align)
  }

  while next % align != 0 { next += 1 }
  pieces.insert(0, ("", 0, next))
  name = "struct S{types.size}"
  (Drawn { name, align, pieces }, "{name} \{ {source}};\n")
}

test "every piece of nested arrays and structs is where a plain count puts it" (seed: u64) {
  var rng = random.new(seed), source = ""
  var types = [("char", 1), ("short", 2), ("void *", 8)].map(((name, size)) => Drawn {
    name,
    align: size,
    pieces: [("", 0, size)],
  })

  for _ in 0..=rng.below(5) {
    (drawn, definition) = draw_struct(types, edit rng)
    types.push(drawn)
    source.add(definition)
  }

  last = types[types.size - 1]
  declared = declaration.parse("{source}struct R \{ char first; {last.name} f; };")
  ids = declared.ids_by_name()
  for (name, offset, size) in last.pieces {
    expect find(declared, ids, "f{name}") == (1, Piece { offset: u32(offset), size: u32(size) })
    expect find(declared, ids, "f{name}{["[3]", ".m3"][rng.below(2)]}") fails PieceError { .. }
  }
}
