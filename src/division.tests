import ./helpers { record_of }

fn flaw_of(parts: List<Part>) -> Flaw? {
  Division { parts }.flaw(record_of("int a, b, c;", "#pragma pin(a, c)"))
}

test "sound divisions are accepted" {
  expect flaw_of(original(record_of("int a, b, c;")).parts) is none
  storage: Storage = each(:direct, :index_array, :index_beside(2))
  expect flaw_of([Part { fields: [2, 0] }, Part { fields: [1], storage }]) is none
}

test "each kind of flaw is found" {
  pinned = Part { fields: [0, 2] }
  expect flaw_of([pinned]) == :missing(1)
  expect flaw_of([pinned, Part { fields: [1, 2] }]) == :repeated(2)
  expect flaw_of([pinned, Part { fields: [1, 1] }]) == :repeated(1)
  expect flaw_of([pinned, Part { fields: [1, 3] }]) == :unknown_field
  expect flaw_of([pinned, Part { fields: [1] }, Part { fields: [] }]) == :empty_part
  expect flaw_of([Part { fields: [0, 1] }, Part { fields: [2] }]) == :split_pin(0, 2)
  expect flaw_of([pinned, Part { fields: [1], storage: :index_beside(1) }]) == :bad_index_host(1)
  expect flaw_of([pinned, Part { fields: [1], storage: :index_beside(3) }]) == :unknown_field
}
