// Scores divisions for the search, by replaying a sample of the trace.
import parallel
import ./advice { PartLimit, no_limit }
import ./division { Division }
import ./floors { Floor, no_floor, stretch_count }
import ./footprint { TouchedPart }
import ./layout { Layout }
import ./moves
import ./pieces
import ./record { FieldId, Record }
import ./replay { Counts, Machine, Replay }
import ./routines { Region }
import ./segment { Segment }
import ./trace { Trace }

// Lower is better. Of two divisions that cost the same, the one with fewer parts and indexes wins.
pub data Score { cost: i128, parts_and_indexes: Int }

pub Score is Ordered

pub data Scored { divided: Division, score: Score }

pub fn Scored.new(take divided: Division, cost: i128) -> Scored {
  index_count = divided.parts.count(part => part.storage is not :direct)
  Scored { score: Score { cost, parts_and_indexes: divided.parts.size + index_count }, divided }
}

pub type Judge {
  pub readonly declared: read Record,
  pub readonly traced: read Trace,
  pub readonly sampled: read Segment,
  pub readonly machine: Machine,
  pub readonly max_parts: PartLimit,
  pin_leaders: List<FieldId>,
  has_pieces: List<Bool>,  // by field, whether any step of the sample touches only some of it
  pub readonly has_floors: Bool,
  steps_by_field: List<StepsByField>,  // by stretch, if it has floors
}

pub fn Judge.new(
  declared: Record,
  traced: Trace,
  sampled: Segment,
  machine: Machine,
  has_floors: Bool,
  max_parts: PartLimit = no_limit,
) -> Judge {
  steps_by_field = parallel.filled_by(if has_floors { stretch_count } else { 0 }, stretch => {
    StepsByField(
      declared.fields.size,
      sampled,
      start_of(sampled, stretch),
      start_of(sampled, stretch + 1),
    )
  })

  pin_leaders = declared.pin_leaders()
  has_pieces = find_fields_in_pieces(declared, sampled)
  Judge {
    declared,
    traced,
    sampled,
    machine,
    max_parts,
    pin_leaders,
    has_pieces,
    has_floors,
    steps_by_field,
  }
}

fn find_fields_in_pieces(declared: Record, sampled: Segment) -> List<Bool> {
  var has_pieces = List.filled(declared.fields.size, false)
  for id in 0..sampled.actions.count() {
    action = sampled.actions.at(id)
    for k, piece in action.pieces {
      field = action.fields[k]
      if piece != pieces.whole(declared.fields[field]) { has_pieces[field] = true }
    }
  }

  has_pieces
}

// Returns the division tidied, or none if it couldn't be recommended.
pub fn Judge.admit(self, take untidy: Division) -> Division? {
  divided = moves.tidy(@declared, @traced, untidy)
  if not advice.is_allowed(@declared, @traced, @pin_leaders, divided, @max_parts) { return none }
  divided
}

// Takes a division that's been admitted, and the sum of its parts' floors if that's known. Returns
// none as soon as it's sure to cost over the limit.
pub fn Judge.score(
  self,
  take divided: Division,
  limit: i128 = i128.max_value(),
  floor: Floor = no_floor,
) -> Scored? {
  placed = @layout_of(divided)
  var replayed = Replay(placed, @machine.geometry, @traced)
  replayed.begin(@sampled)
  for stretch in 0..stretch_count {
    counts = replayed.counts()
    least = Counts { ..counts, fetches: counts.fetches + floor[stretch] }
    if @machine.cost(least) > limit { return none }
    replayed.run(@sampled, start_of(@sampled, stretch), start_of(@sampled, stretch + 1))
  }

  Scored(divided, @machine.cost(replayed.counts()))
}

pub fn Judge.touched_parts(self, divided: Division) -> List<TouchedPart> {
  footprint.touched_parts(@traced, @has_pieces, @machine.geometry, divided, @layout_of(divided))
}

pub fn Judge.least_cost(self, floor: Floor) -> i128 {
  @machine.cost(Counts {
    accesses: @sampled.accesses,
    index_reads: 0,
    fetches: floor[0],
    invalidations: 0,
  })
}

// Replays one part's array as if it had the caches to itself.
pub fn Judge.floor_of(self, divided: Division, part: Size) -> Floor {
  require @has_floors

  placed = @layout_of(divided)
  guests = layout.hosted_parts(divided.parts, placed.homes)[part]
  fields = divided.parts[part].fields + guests.flat_map(guest => divided.parts[guest].fields)
  start = placed.columns[fields[0]].start
  array = placed.arrays[part]
  only = Region { first: start, last: start + array.stride * array.row_count - 1 }
  var replayed = Replay(placed, @machine.geometry, @traced, only)
  replayed.begin(@sampled)

  var floor = [0; stretch_count], chosen = List<u64>()
  for stretch in 0..stretch_count {
    floor[stretch] = replayed.counts().fetches
    @steps_by_field[stretch].union(fields, edit chosen)
    replayed.run_chosen(@sampled, start_of(@sampled, stretch), chosen)
  }

  for edit fetches in floor { fetches = replayed.counts().fetches - fetches }
  floor
}

fn Judge.layout_of(self, divided: Division) -> Layout {
  Layout(@declared, @traced, divided, @machine.geometry.line_bytes)
}

fn start_of(sampled: Segment, stretch: Int) -> Int { sampled.step_count * stretch / stretch_count }

// For each field, a bit for each step of a stretch, which is set if the step names the field.
type StepsByField { words_per_field: Size, words: List<u64> }

fn StepsByField.new(field_count: Size, sampled: Segment, from: Int, to: Int) -> StepsByField {
  words_per_field = Size((to - from).ceil_div(64))
  var words = List.filled(field_count * words_per_field, u64(0)), at = 0
  sampled.each_step(from, to, step => {
    for field in sampled.actions.at(step.action).fields {
      words[field * words_per_field + at / 64] |= u64(1) << (at % 64)
    }

    at += 1
  })

  StepsByField { words_per_field, words }
}

// Sets `steps` to those that name any of the fields.
fn StepsByField.union(self, fields: [FieldId], edit steps: List<u64>) {
  steps.clear()
  steps.grow_to(@words_per_field, 0)
  for field in fields {
    for at, word in @words[field * @words_per_field..][..@words_per_field] { steps[at] |= word }
  }
}
