// Gives each instance of a trace a small number, its slot, to index tables by. Slots are in the
// order of their instances. If the instances are dense, each is its own slot. Otherwise the slot is
// the number of lower instances that appear, so that a table stays small however sparse they are.
import parallel
import ./segment { Segment }

// Instances count as dense if there are this many steps for each, or if they're all low.
const steps_per_dense_instance = 4
const low_instances = 4096

// The segments are searched in this many shares, side by side. There are few, since each share
// fills a map of its own, and those then have to be merged.
const max_shares = 4

// Which of 64 neighboring instances appear, and how many appear before them.
data Block { present: u64 = 0, before: Size = 0 }

pub type Slots {
  pub readonly count: Size,
  blocks: Map<u32, Block>,  // empty if the instances are dense
}

pub fn Slots.new(segments: [Segment], step_count: Size, instance_count: Size) -> Slots {
  if instance_count <= low_instances + step_count / steps_per_dense_instance {
    return Slots { count: instance_count, blocks: Map() }
  }

  var blocks = find_blocks(segments), count: Size = 0
  for key in blocks.keys().sorted() {
    edit block = blocks.get(key) else panic("the key came from this map")
    block.before = count
    count += block.present.count_ones()
  }

  Slots { count, blocks }
}

fn find_blocks(segments: [Segment]) -> Map<u32, Block> {
  parallel.fold(
    segments.size,
    max_shares,
    Map<u32, Block>(),
    (edit blocks, at) => segments[at].all_steps(step => {
      blocks.get_or_insert(step.instance / 64, Block {}).present |= bit_of(step.instance)
    }),
    (edit blocks, take later) => {
      for key, block in later { blocks.get_or_insert(key, Block {}).present |= block.present }
    },
  )
}

// Takes an instance that appears in the trace.
pub inline fn Slots.slot_of(self, instance: u32) -> Size {
  claim result == @slot(instance)

  if @blocks.is_empty() { instance } else { @rank_of(instance) }
}

// The same for claims, which need an answer for every instance.
pub spec fn Slots.slot(self, instance: u32) -> Int {
  block = @blocks.get(instance / 64) else return instance
  block.before + (block.present & (bit_of(instance) - 1)).count_ones()
}

fn Slots.rank_of(self, instance: u32) -> Size {
  block = @blocks.get(instance / 64) else panic("every instance has a block")
  block.before + (block.present & (bit_of(instance) - 1)).count_ones()
}

fn bit_of(instance: u32) -> u64 { u64(1) << (instance % 64) }
