// Scores divisions for the search, by replaying a sample of the trace.
import ./advice
import ./division { Division }
import ./layout { Layout, Rows }
import ./moves
import ./record { FieldId, Record }
import ./replay { Machine, Replay }
import ./segment { Segment }
import ./trace { Trace }

// A part is rare if no more than one in this many of the trace's instances touch it.
const rare_one_in = 4

// A replay may be given up at the start of each of this many stretches of the sample.
const stretch_count = 32

// Lower is better. Of two divisions that cost the same, the one with fewer parts and indexes wins.
pub type Score = (i128, Int)

pub data Scored { divided: Division, score: Score }

pub data Judge {
  declared: read Record,
  traced: read Trace,
  sampled: read Segment,
  machine: Machine,
  pin_leaders: List<FieldId>,
}

// Returns the division tidied, or none if it couldn't be recommended.
pub fn Judge.admit(self, take untidy: Division) -> Division? {
  divided = moves.tidy(@declared, @traced, untidy)
  if not advice.is_allowed(@declared, @traced, @pin_leaders, divided) { return none }
  if divided.parts.any(part => part.storage is not :direct and not @is_rare(part.fields)) {
    return none
  }

  divided
}

// A part that's never touched has nothing to gain from an index.
pub fn Judge.is_rare(self, fields: [FieldId]) -> Bool {
  0 < Rows(@traced, fields).count * rare_one_in <= @traced.touched_count
}

// Takes a division that's been admitted. Returns none as soon as it's sure to cost over the limit.
pub fn Judge.score(self, take divided: Division, limit: i128 = i128.max_value()) -> Scored? {
  placed = Layout(@declared, @traced, divided, @machine.geometry.line_bytes)
  var replayed = Replay(placed, @machine.geometry, @traced)
  replayed.begin(@sampled)
  for stretch in 0..stretch_count {
    if @machine.cost(replayed.counts()) > limit { return none }
    replayed.run(@sampled, @start_of(stretch), @start_of(stretch + 1))
  }

  cost = @machine.cost(replayed.counts())
  Scored { score: (cost, divided.parts.size + placed.indexes.size), divided }
}

fn Judge.start_of(self, stretch: Int) -> Int { @sampled.step_count * stretch / stretch_count }
