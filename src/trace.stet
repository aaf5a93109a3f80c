// An access trace. Each line reads `INSTANCE THREAD r|w FIELD...`, as in `17 physics w x y[2]`,
// or else each gives an address.
import bitset { BitSet }
import ./address_reader { Unused }
import ./excerpt { Excerpt }
import ./record { Record }
import ./segment { Segment }
import ./slots { Slots }
import ./usage { Usage, lists_writers }

pub type Trace {
  pub readonly segments: List<Segment>,
  pub readonly usage: List<Usage>,  // by field
  pub readonly thread_names: List<Text>,
  pub readonly slots: Slots,
  pub readonly step_count: Size,
  pub readonly instance_count: Size,  // one more than the highest instance
  pub readonly touched_count: Size,   // the instances that appear
  pub readonly unused: Unused?,       // if the lines gave addresses
}
  claim lists_writers(@usage, @segments)
  claim every segment in @segments { segment.instance_count <= @instance_count }

pub fn Trace.new(declared: Record, take whole: Excerpt) -> Trace {
  claim identical(result.segments, (old whole).segments)
    and result.usage.size == declared.fields.size

  segments = take whole.segments
  step_count = Size(segments.sum(segment => segment.step_count))
  instance_count = segments.map(segment => segment.instance_count).max() else 0
  slots = Slots(segments, step_count, instance_count)
  by_field = usage.measure(declared.fields.size, segments, slots)
  var touched = BitSet.new()
  for each in by_field { touched.add_all(each.instance_slots) }
  Trace {
    segments,
    usage: by_field,
    thread_names: whole.thread_ids.keys(),
    slots,
    step_count,
    instance_count,
    touched_count: touched.count(),
    unused: whole.unused,
  }
}
