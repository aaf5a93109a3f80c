// Why the flat list of lines, and the buckets that spare a write its search, follow the rules.
part of cache

// One thread's copy of a set.
spec fn Contents.ways(self, thread: Int, set: Int) -> [Int] {
  opaque

  start = @start(thread, set)
  if 0 <= start <= @stored.lines.size - @geometry.ways {
    @stored.lines[start..start + @geometry.ways]
  } else {
    []
  }
}

spec fn Contents.start(self, thread: Int, set: Int) -> Int {
  (set * @thread_count + thread) * @geometry.ways
}

spec fn Contents.set_of(self, line: Int) -> Int { line % @geometry.sets }

spec fn Contents.is_place(self, thread: Int, set: Int) -> Bool {
  0 <= thread < @thread_count and 0 <= set < @geometry.sets
}

spec fn Contents.has(self, thread: Int, line: Int) -> Bool {
  any way in @ways(thread, @set_of(line)) { way == line }
}

spec fn Contents.is_shaped(self) -> Bool {
  @stored.lines.size == @geometry.sets * @geometry.ways * @thread_count
    and @stored.ways == @geometry.ways
    and (@thread_count <= 1 or @buckets.size > 0)
}

spec fn Contents.is_shaped_like(self, other: Contents) -> Bool {
  @geometry == other.geometry
    and @thread_count == other.thread_count
    and @stored.lines.size == other.stored.lines.size
    and @stored.ways == other.stored.ways
    and @buckets.size == other.buckets.size
}

spec fn hash_of(line: Int, bucket_count: Int) -> Int {
  opaque

  claim bucket_count <= 0 or 0 <= result < bucket_count

  if not (0 <= line <= Int.max_value() and 0 < bucket_count <= Int.max_value()) { return 0 }
  Int((u64(line) *% 0x9e37_79b9_7f4a_7c15).mul_high(u64(bucket_count)))
}

spec fn copies_in(lines: [Int], hash: Int, bucket_count: Int) -> Int {
  lines.count(line => line != no_line and hash_of(line, bucket_count) == hash)
}

spec fn is_suspect(suspects: u64, thread: Int) -> Bool {
  thread >= 0 and (suspects >> (thread % 64)) & 1 == 1
}

spec fn Contents.counts_copies(self) -> Bool {
  every hash, bucket in @buckets {
    bucket.copies == copies_in(@stored.lines, hash, @buckets.size)
  }
}

spec fn Contents.suspects_holders(self) -> Bool {
  @buckets.size > 0 and every thread in 0..@thread_count {
    every set in 0..@geometry.sets {
      every line in @ways(thread, set) {
        line == no_line or is_suspect(@buckets[hash_of(line, @buckets.size)].suspects, thread)
      }
    }
  }
}

spec fn Contents.is_valid(self) -> Bool {
  @is_shaped() and (@thread_count <= 1 or (@counts_copies() and @suspects_holders()))
}

spec fn Contents.can_touch(self, thread: Int, line: Int) -> Bool {
  @is_valid() and 0 <= thread < @thread_count and line >= 0
}

spec fn Contents.follow(self, touches: [Touch]) -> Bool {
  @is_valid() and every thread in 0..@thread_count {
    every set in 0..@geometry.sets {
      shows(@ways(thread, set), held(touches, @geometry, thread, set), @geometry.ways)
    }
  }
}

// What a touch does to one set's ways

// The ways have these lines, and are empty after them.
pub spec fn shows(ways: [Int], lines: [Int], size: Int) -> Bool {
  ways.size == size
    and lines.size <= size
    and (every line in lines { line >= 0 })
    and every k, way in ways {
      way == if k < lines.size { lines[k] } else { no_line }
    }
}

pub spec fn reused_way(ways: [Int], line: Int) -> Int {
  ways.find_where(way => way == line) else ways.size - 1
}

pub spec fn promoted(ways: [Int], line: Int) -> [Int] {
  if ways.size == 0 { [] } else { [line] + ways.without(reused_way(ways, line)) }
}

pub spec fn removed_from(ways: [Int], line: Int) -> [Int] {
  if ways.find_where(way => way == line) is some(at) { ways.without(at) + [no_line] } else { ways }
}

pub proof fn ways_follow_rules(ways: [Int], lines: [Int], line: Int) {
  require shows(ways, lines, ways.size), ways.size > 0, line >= 0
  claim (any way in ways { way == line }) == any each in lines { each == line }
  claim shows(promoted(ways, line), after_use(lines, line, ways.size), ways.size)
  claim shows(removed_from(ways, line), dropped(lines, line), ways.size)
  claim if cache_rules.are_distinct(lines) {
    every way in removed_from(ways, line) { way != line }
  }
}

// Where the sets are

proof fn set_fits(contents: Contents, thread: Int, set: Int) {
  require contents.is_shaped(), contents.is_place(thread, set)
  claim 0 <= contents.start(thread, set) <= contents.stored.lines.size - contents.geometry.ways
  claim contents.ways(thread, set)
    == contents.stored.lines[
      contents.start(thread, set)..contents.start(thread, set) + contents.geometry.ways
    ]
}

proof fn sets_are_apart(contents: Contents, thread: Int, set: Int, other: Int, other_set: Int) {
  require contents.is_place(thread, set), contents.is_place(other, other_set)
  require thread != other or set != other_set
  claim contents.start(thread, set) + contents.geometry.ways <= contents.start(other, other_set)
    or contents.start(other, other_set) + contents.geometry.ways <= contents.start(thread, set)
}

// The flat list, with one set's ways replaced.
spec fn Contents.is_spliced(self, before: Contents, thread: Int, set: Int, ways: [Int]) -> Bool {
  start = before.start(thread, set)
  @is_shaped_like(before)
    and ways.size == before.geometry.ways
    and 0 <= start <= before.stored.lines.size - ways.size
    and @stored.lines
      == before.stored.lines[..start] + ways + before.stored.lines[start + ways.size..]
}

// The same, as the sets see it.
spec fn Contents.has_changed(self, before: Contents, thread: Int, set: Int, ways: [Int]) -> Bool {
  @is_shaped_like(before) and every t in 0..@thread_count {
    every s in 0..@geometry.sets {
      @ways(t, s) == if t == thread and s == set { ways } else { before.ways(t, s) }
    }
  }
}

proof fn splice_changes_one_set(
  before: Contents,
  after: Contents,
  thread: Int,
  set: Int,
  ways: [Int],
) {
  require before.is_shaped(),
    before.is_place(thread, set),
    after.is_spliced(before, thread, set, ways)
  claim after.has_changed(before, thread, set, ways)
  claim every hash in 0..before.buckets.size {
    copies_in(after.stored.lines, hash, before.buckets.size)
      == copies_in(before.stored.lines, hash, before.buckets.size)
        + copies_in(ways, hash, before.buckets.size)
        - copies_in(before.ways(thread, set), hash, before.buckets.size)
  }

  prove every t in 0..before.thread_count {
    every s in 0..before.geometry.sets {
      after.ways(t, s) == if t == thread and s == set { ways } else { before.ways(t, s) }
    }
  } by {
    if t != thread or s != set { sets_are_apart(before, thread, set, t, s) }
  }
}

// What the buckets tell

// No other thread has any line with this line's hash.
spec fn Contents.is_alone(self, thread: Int, line: Int) -> Bool {
  every t in 0..@thread_count {
    every s in 0..@geometry.sets {
      every way in @ways(t, s) {
        t == thread or way == no_line or hash_of(way, @buckets.size) != hash_of(line, @buckets.size)
      }
    }
  }
}

proof fn only_copy(contents: Contents, thread: Int, line: Int) {
  require contents.is_shaped(),
    0 <= thread < contents.thread_count,
    line >= 0,
    contents.has(thread, line)
  claim copies_in(
    contents.stored.lines,
    hash_of(line, contents.buckets.size),
    contents.buckets.size,
  ) > 1 or contents.is_alone(thread, line)

  (set, size) = (contents.set_of(line), contents.buckets.size)
  prove every t in 0..contents.thread_count {
    every s in 0..contents.geometry.sets {
      every k, way in contents.ways(t, s) {
        if t != thread and way != no_line and hash_of(way, size) == hash_of(line, size) {
          copies_in(contents.stored.lines, hash_of(line, size), size) > 1
        }
      }
    }
  } by {
    sets_are_apart(contents, thread, set, t, s)
    theirs = contents.start(t, s) + k
    prove contents.stored.lines[theirs] == way
  }
}

proof fn suspect_is_added(suspects: u64, thread: ThreadId, other: Int) {
  require other >= 0
  claim is_suspect(suspect_bit(thread), thread)
    and is_suspect(suspect_bit(thread) | suspects, thread)
  claim if is_suspect(suspects, other) { is_suspect(suspect_bit(thread) | suspects, other) }
}

// The steps of a touch

spec fn Contents.has_loaded(self, before: Contents, thread: Int, line: Int) -> Bool {
  set = before.set_of(line)
  @is_valid() and @has_changed(before, thread, set, promoted(before.ways(thread, set), line))
}

spec fn Contents.has_removed(self, before: Contents, thread: Int, line: Int) -> Bool {
  set = before.set_of(line)
  @is_valid() and @has_changed(before, thread, set, removed_from(before.ways(thread, set), line))
}

spec fn Contents.has_invalidated(self, before: Contents, writer: Int, line: Int) -> Bool {
  @is_valid() and @is_shaped_like(before) and every t in 0..@thread_count {
    every s in 0..@geometry.sets {
      @ways(t, s)
        == if t != writer and s == @set_of(line) {
          removed_from(before.ways(t, s), line)
        } else {
          before.ways(t, s)
        }
    }
  }
}

// The same, for just the threads that no longer have the line.
spec fn Contents.is_invalidating(self, before: Contents, writer: Int, line: Int) -> Bool {
  @is_valid() and @is_shaped_like(before) and every t in 0..@thread_count {
    every s in 0..@geometry.sets {
      @ways(t, s)
        == if t != writer and s == @set_of(line) and not @has(t, line) {
          removed_from(before.ways(t, s), line)
        } else {
          before.ways(t, s)
        }
    }
  }
}

spec fn Contents.others_have_once(self, writer: Int, line: Int) -> Bool {
  every t in 0..@thread_count {
    t == writer or every way in removed_from(@ways(t, @set_of(line)), line) { way != line }
  }
}

spec fn Contents.sharers(self, writer: Int, line: Int) -> Int {
  range_list(0, @thread_count).count(thread => thread != writer and @has(thread, line))
}

proof fn starts_empty(contents: Contents) {
  require contents.is_shaped(), every line in contents.stored.lines { line == no_line }
  require every bucket in contents.buckets { bucket.copies == 0 }
  claim contents.follow([])
}

// What Contents.record_fetch does.
spec fn has_recorded(
  after: [Bucket],
  before: [Bucket],
  thread: Int,
  line: Int,
  evicted: Int,
) -> Bool {
  after.size == before.size and every hash, bucket in after {
    left = before[hash].copies - Int(evicted != no_line and hash == hash_of(evicted, after.size))
    if hash == hash_of(line, after.size) {
      bucket.copies == left + 1
        and is_suspect(bucket.suspects, thread)
        and (left == 0 or every t in 0..Int.max_value() {
          if is_suspect(before[hash].suspects, t) { is_suspect(bucket.suspects, t) }
        })
    } else {
      bucket.copies == left and bucket.suspects == before[hash].suspects
    }
  }
}

proof fn load_keeps_rules(before: Contents, after: Contents, thread: Int, line: Int, evicted: Int) {
  require before.can_touch(thread, line)
  require after.is_spliced(
    before,
    thread,
    before.set_of(line),
    promoted(before.ways(thread, before.set_of(line)), line),
  )
  require before.ways(thread, before.set_of(line)).size > 0
  require evicted
    == before.ways(thread, before.set_of(line))[
      reused_way(before.ways(thread, before.set_of(line)), line)
    ]
  require if evicted == line or before.thread_count == 1 {
    after.buckets == before.buckets
  } else {
    has_recorded(after.buckets, before.buckets, thread, line, evicted)
  }

  claim after.has_loaded(before, thread, line)

  (set, size) = (before.set_of(line), before.buckets.size)
  ways = before.ways(thread, set)
  splice_changes_one_set(before, after, thread, set, promoted(ways, line))
  if before.thread_count == 1 { return }
  prove every hash in 0..size {
    copies_in(promoted(ways, line), hash, size)
      == copies_in(ways, hash, size)
        + Int(hash == hash_of(line, size))
        - Int(evicted != no_line and hash == hash_of(evicted, size))
  }

  prove after.counts_copies()
  prove after.has(thread, line) by { prove after.ways(thread, set)[0] == line }
  only_copy(after, thread, line)
  prove every t in 0..before.thread_count {
    every s in 0..before.geometry.sets {
      every way in after.ways(t, s) {
        way == no_line or is_suspect(after.buckets[hash_of(way, size)].suspects, t)
      }
    }
  } by {
    prove (t == thread and way == line and evicted != line)
      or any each in before.ways(t, s) { each == way }
  }
}

proof fn removal_keeps_rules(before: Contents, after: Contents, thread: Int, line: Int) {
  require before.can_touch(thread, line), before.thread_count > 1
  require after.is_spliced(
    before,
    thread,
    before.set_of(line),
    removed_from(before.ways(thread, before.set_of(line)), line),
  )
  require every hash, bucket in after.buckets {
    bucket.suspects == before.buckets[hash].suspects
      and bucket.copies
        == before.buckets[hash].copies
          - Int(before.has(thread, line) and hash == hash_of(line, before.buckets.size))
  }

  claim after.has_removed(before, thread, line)

  (set, size) = (before.set_of(line), before.buckets.size)
  ways = before.ways(thread, set)
  splice_changes_one_set(before, after, thread, set, removed_from(ways, line))

  prove after.counts_copies()
  prove every way in removed_from(ways, line) {
    way == no_line or any each in ways { each == way }
  }
}

proof fn removal_goes_on(
  start: Contents,
  before: Contents,
  after: Contents,
  writer: Int,
  thread: Int,
  line: Int,
) {
  require before.is_invalidating(start, writer, line), start.others_have_once(writer, line)
  require before.can_touch(thread, line), thread != writer, after.has_removed(before, thread, line)
  claim after.is_invalidating(start, writer, line)
  claim every t in 0..start.thread_count {
    after.has(t, line) == (t != thread and before.has(t, line))
  }

  claim after.sharers(writer, line) == before.sharers(writer, line) - Int(before.has(thread, line))

  prove not after.has(thread, line)
  prove every t in 0..start.thread_count {
    after.has(t, line) == (t != thread and before.has(t, line))
  }

  count_differs_at(
    range_list(0, start.thread_count),
    thread,
    t => t != writer and after.has(t, line),
    t => t != writer and before.has(t, line),
  )
}

proof fn lowest_suspect(suspects: u64, thread: Int) {
  require suspects != 0, is_suspect(suspects, thread)
  claim thread % 64 >= suspects.trailing_zeros()
  claim thread % 64 == suspects.trailing_zeros() or is_suspect(suspects & (suspects - 1), thread)
}

proof fn load_follows_rules(touches: [Touch], next: Touch, before: Contents, loaded: Contents) {
  require before.follow(touches),
    before.can_touch(next.thread, next.line),
    loaded.has_loaded(before, next.thread, next.line)
  claim loaded.has(next.thread, next.line) and loaded.others_have_once(next.thread, next.line)
  claim before.has(next.thread, next.line)
    == cache_rules.holds(touches, before.geometry, next.thread, next.line)
  claim loaded.sharers(next.thread, next.line)
    == cache_rules.other_holders(touches, before.geometry, before.thread_count, next)

  set = before.set_of(next.line)
  prove every t in 0..before.thread_count {
    before.has(t, next.line) == cache_rules.holds(touches, before.geometry, t, next.line)
      and every way in removed_from(before.ways(t, set), next.line) { way != next.line }
  } by {
    ways_follow_rules(before.ways(t, set), held(touches, before.geometry, t, set), next.line)
  }

  prove every t in 0..before.thread_count {
    t == next.thread or loaded.has(t, next.line) == before.has(t, next.line)
  }
}

proof fn touch_follows_rules(
  touches: [Touch],
  next: Touch,
  before: Contents,
  loaded: Contents,
  after: Contents,
) {
  require before.follow(touches),
    before.can_touch(next.thread, next.line),
    loaded.has_loaded(before, next.thread, next.line)
  require if next.is_write {
    after.has_invalidated(loaded, next.thread, next.line)
  } else {
    identical(after, loaded)
  }

  claim after.follow(touches + [next])

  prove every t in 0..before.thread_count {
    every s in 0..before.geometry.sets {
      shows(after.ways(t, s), held(touches + [next], before.geometry, t, s), before.geometry.ways)
    }
  } by {
    ways_follow_rules(before.ways(t, s), held(touches, before.geometry, t, s), next.line)
  }
}

// When a bucket's only copy is the writer's, its other suspects can be forgotten.
proof fn forgetting_keeps_rules(before: Contents, after: Contents, writer: ThreadId, line: Int) {
  require before.can_touch(writer, line), before.has(writer, line), before.thread_count > 1
  require after.is_shaped_like(before), after.stored.lines == before.stored.lines
  require every hash, bucket in after.buckets {
    bucket.copies == before.buckets[hash].copies
      and bucket.suspects
        == if hash == hash_of(line, after.buckets.size) and bucket.copies == 1 {
          suspect_bit(writer)
        } else {
          before.buckets[hash].suspects
        }
  }

  claim after.is_valid()
  claim every t in 0..after.thread_count {
    every s in 0..after.geometry.sets { after.ways(t, s) == before.ways(t, s) }
  }

  prove every t in 0..after.thread_count {
    every s in 0..after.geometry.sets { after.ways(t, s) == before.ways(t, s) }
  }

  only_copy(before, writer, line)
  suspect_is_added(0, writer, 0)
}
