// A slow replay that's written from README.md's description, and calls none of the program's code.
// It works from the trace's text, and goes through every byte.
import ./division { Division }
import ./plain_trace { Line }
import ./record { Record }
import ./replay { Counts, Machine }

// The addresses of one member's bytes, for each instance that has a row.
type MemberBytes = Map<Int, List<Int>>

data Member { name: Text, size: Int, align: Int }

// Only the bytes in an array count as used, and not the gaps between arrays.
data Memory { by_member: Map<Text, MemberBytes> = Map(), next: Int = 0, used: Int = 0 }

fn Memory.add_array(edit self, members: [Member], instances: [Int], line_bytes: Int) {
  var next = @next
  while next % line_bytes != 0 or members.any(member => next % member.align != 0) { next += 1 }
  start = next
  for instance in instances {
    for member in members {
      while next % member.align != 0 { next += 1 }
      addresses = List.filled_by(member.size, k => next + k)
      @by_member.get_or_insert(member.name, Map())[instance] = addresses
      next += member.size
    }

    while members.any(member => next % member.align != 0) { next += 1 }
  }

  @used += next - start
  @next = next
}

fn index_of(part: Int) -> Member { Member { name: "index {part}", size: 4, align: 4 } }

fn place(declared: Record, lines: [Line], divided: Division, line_bytes: Int) -> Memory {
  all = List.filled_by((lines.map(line => line.instance).max() else -1) + 1, n => Int(n))
  var memory = Memory {}
  for at, part in divided.parts {
    var members = part.fields.map(id => {
      field = declared.fields[id]
      Member { name: field.name, size: field.shape.size, align: field.shape.align }
    })

    instances = all.filter(n => {
      part.storage is :direct
        or lines.any(line => line.instance == n and part.fields.any(id => line.fields.has(id)))
    })

    for other, guest in divided.parts {
      if guest.storage is :index_beside(host) and part.fields.has(host) {
        members.push(index_of(other))
      }
    }

    if part.storage is :index_array { memory.add_array([index_of(at)], all, line_bytes) }

    memory.add_array(members, instances, line_bytes)
  }

  memory
}

// Each thread's lines are in one list, oldest first.
type World {
  machine: Machine,
  held: Map<Text, List<Int>>,
  fetches: Int = 0,
  invalidations: Int = 0,
}

fn World.touch_byte(edit self, thread: Str, address: Int, is_write: Bool) {
  geometry = @machine.geometry
  line = address / geometry.line_bytes
  edit own = @held.get_or_insert(thread, [])
  if not own.has(line) { @fetches += 1 }
  own.retain(other => other != line)
  own.push(line)
  in_set = own.filter(other => other % geometry.sets == line % geometry.sets)
  if in_set.size > geometry.ways { own.retain(other => other != in_set[0]) }
  if not is_write { return }
  for name, edit theirs in @held {
    if name != thread and theirs.has(line) {
      @invalidations += 1
      theirs.retain(other => other != line)
    }
  }
}

pub fn bytes_of_memory(declared: Record, text: Str, machine: Machine, divided: Division) -> Int {
  place(declared, plain_trace.lines(declared, text), divided, machine.geometry.line_bytes).used
}

pub fn replay(declared: Record, text: Str, machine: Machine, divided: Division) -> Counts {
  replay_lines(declared, plain_trace.lines(declared, text), machine, divided)
}

pub fn replay_lines(
  declared: Record,
  lines: [Line],
  machine: Machine,
  divided: Division,
) -> Counts {
  memory = place(declared, lines, divided, machine.geometry.line_bytes)
  var world = World { machine, held: Map() }, accesses = 0, index_reads = 0
  for line in lines {
    var touches = List<(Text, Bool, List<Int>)>()
    for k, id in line.fields {
      accesses += 1
      for at, part in divided.parts {
        is_indexed = part.storage is not :direct and part.fields.any(other => other == id)
        if is_indexed and not touches.any(touch => touch.0 == index_of(at).name) {
          index_reads += 1
          touches.push((index_of(at).name, false, [0, 1, 2, 3]))
        }
      }

      touches.push((declared.fields[id].name, line.is_write, line.bytes[k]))
    }

    for (name, is_write, bytes) in touches {
      rows = memory.by_member.get(name) else panic("every member has a place")
      addresses = rows.get(line.instance) else panic("every touched instance has a row")
      for byte in bytes { world.touch_byte(line.thread, addresses[byte], is_write) }
    }
  }

  Counts { accesses, index_reads, fetches: world.fetches, invalidations: world.invalidations }
}
