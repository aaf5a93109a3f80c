// The least that a part can cost, which lets the search give up on most trials before replaying
// them.
//
// Suppose that a part's array had the caches to itself. Then a set would hold all the lines of that
// array that it really does, and perhaps some older ones, since the other arrays only push lines
// out. So each fetch of that replay is a fetch of the real one. Where the array starts doesn't
// matter, as that only rotates the sets. So a part's floor holds in every division that has the
// part.
import ./footprint { Footprint }

// A replay may be given up at the start of each of this many stretches of the sample.
pub const stretch_count = 32

// By stretch, the fetches from there to the end of the sample.
pub type Floor = [Int; stretch_count]

pub const no_floor: Floor = [0; stretch_count]

// A position in Floors.
pub type FloorId = Size

type State = wanted | started | known(Floor)

// The floors that a search has asked for. Each is measured once, by whichever core is free.
pub type Floors { ids: Map<Footprint, FloorId> = Map(), states: List<State> = [] }

pub fn Floors.new() -> Floors { Floors {} }

pub fn Floors.count(self) -> Size { @states.size }

pub fn Floors.id_of(edit self, take shape: Footprint) -> FloorId {
  id = @ids.get_or_insert(shape, @states.size)
  if id == @states.size { @states.push(:wanted) }
  id
}

// Returns the position of an id that nobody is measuring yet. The caller has to measure it.
pub fn Floors.start_one_of(edit self, ids: [FloorId]) -> Size? {
  at = try ids.find_where(id => @states[id] is :wanted)
  @states[ids[at]] = :started
  at
}

pub fn Floors.record(edit self, id: FloorId, floor: Floor) { @states[id] = :known(floor) }

// Returns their sum, or none if any isn't known yet.
pub fn Floors.total(self, ids: [FloorId]) -> Floor? {
  var total = [0; stretch_count]
  for id in ids {
    :known(floor) = @states[id] else return none
    for stretch in 0..stretch_count { total[stretch] += floor[stretch] }
  }

  total
}
