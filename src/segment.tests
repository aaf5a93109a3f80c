import random
import ./helpers { steps_of }

test "steps come back as they went in, whether all are unpacked or only some" (seed: u64) {
  var rng = random.new(seed), actions = Actions()
  for _ in 0..=rng.below(9) {
    _ = actions.add(Action { thread: 0, is_write: false, fields: [0] })
  }

  bits = [rng.below(33), 28 + rng.below(5)][rng.below(2)]
  steps = List.filled_by(rng.below(400), _ => {
    Step { instance: u32(rng.below(1 << bits)), action: u32(rng.below(actions.count())) }
  })

  segment = Segment(actions, steps.map(step => step.instance), steps.map(step => step.action))
  expect steps_of(segment) == steps

  from = rng.below(steps.size + 1)
  rest = steps[from..]
  var instances = List.filled(512, u32(0)), ids = List.filled(512, u32(0))
  segment.unpack(from, edit instances[..rest.size], edit ids[..rest.size])
  expect List.filled_by(rest.size, at => Step { instance: instances[at], action: ids[at] }) == rest

  var chosen = List.filled(rest.size.ceil_div(64), u64(0)), expected = List<Step>()
  for at, step in rest {
    if rng.below(3) == 0 { continue }
    chosen[at / 64] |= u64(1) << (at % 64)
    expected.push(step)
  }

  count = segment.unpack_chosen(from, chosen, edit instances, edit ids)
  expect List.filled_by(count, at => Step { instance: instances[at], action: ids[at] }) == expected
}
