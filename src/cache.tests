// Returns the fetches and invalidations, with two sets of two ways. Each touch is a thread, a line
// and whether it's a write.
fn counts(thread_count: Size, touches: [(ThreadId, Int, Bool)]) -> (Int, Int) {
  var caches = Caches(Geometry { sets: 2, ways: 2, line_bytes: 64 }, thread_count)
  for (thread, line, is_write) in touches { caches.touch(thread, line, is_write) }
  (caches.fetches, caches.invalidations)
}

fn fetches(lines: [Int]) -> Int { counts(1, lines.map(line => (ThreadId(0), line, false))).0 }

test "a full set evicts the line that was least recently used" {
  expect fetches([0, 2, 0, 2]) == 2
  expect fetches([0, 2, 0, 4, 0]) == 3
  expect fetches([0, 2, 0, 4, 2]) == 4
  expect fetches([0, 2, 1, 3, 0, 2]) == 4
}

test "readers share a line, and a writer takes it from them all" {
  expect counts(3, [(0, 6, false), (1, 6, false), (0, 6, false)]) == (2, 0)
  expect counts(3, [(0, 6, false), (1, 6, false), (2, 6, true), (2, 6, true)]) == (3, 2)
  expect counts(2, [(0, 6, true), (1, 6, true), (0, 6, true)]) == (3, 2)
}

test "an invalidated line leaves room, so the next fetch evicts nothing" {
  expect counts(2, [(0, 0, false), (0, 2, false), (1, 2, true), (0, 4, false), (0, 0, false)])
    == (4, 1)
}

test "sets and lines come in powers of two" {
  expect Geometry.of(48 << 10, 12, 64) == Geometry { sets: 64, ways: 12, line_bytes: 64 }
  expect Geometry.of(48 << 10, 8, 64) is none
  expect Geometry.of(48 << 10, 8, 48) is none
  expect Geometry.of(513, 8, 64) is none
  expect Geometry.of(64, 8, 64) is none
}

test "a write finds every holder, when there are more threads than suspect bits" {
  var touches = List.filled_by(200, thread => (ThreadId(thread), 6, false))
  touches.extend([(64, 6, true), (0, 6, false), (128, 6, true)])
  expect counts(200, touches) == (202, 199 + 2)
}
