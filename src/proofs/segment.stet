// Why a step that's packed in one word comes back whole.
part of segment

spec fn unpacks(instance: u32, action: u32, bits: InstanceBits) -> Bool {
  word = (action <<% bits) | instance
  word & ((u32(1) << bits) - 1) == instance and word >> bits == action
}

proof fn word_unpacks(
  instance: u32,
  action: u32,
  bits: InstanceBits,
  highest: u32,
  action_count: Size,
) {
  require instance <= highest, bits == highest.bit_width()
  require action < action_count, bits + action_count.bit_width() <= 32
  claim unpacks(instance, action, bits)
}

// A total over the steps can be taken an action at a time.
pub proof fn sum_adds_action(steps: [Step], id: Int, weight: fn(Int) -> Int) {
  claim steps.sum(step => if step.action < id + 1 { weight(step.action) } else { 0 })
    == steps.sum(step => if step.action < id { weight(step.action) } else { 0 })
      + steps.count(step => step.action == id) * weight(id)
}

// Nothing calls this. It's here to prove what each_step passes to its callback.
pub fn handled_steps(segment: Segment, from: Int, to: Int) -> List<Step> {
  require 0 <= from <= to <= segment.step_count
  claim result == segment.steps()[from..to]

  var handled = List<Step>()
  segment.each_step(from, to, step => handled.push(step))
  handled
}
