import ./helpers { machine_of }

// The user's own machine has to come first, so that it wins ties.
fn stand_ins_for(machine: Machine) -> List<Machine> {
  machines = machines_to_search(machine)
  expect machines[0] == machine
  machines[1..]
}

test "only a cache that's larger than the default has a stand-in, with its own line and prices" {
  expect stand_ins_for(machine_of(64, 8, 64)).is_empty()
  expect stand_ins_for(machine_of(64, 12, 64)) == [machine_of(64, 8, 64)]
  expect stand_ins_for(Machine { ..machine_of(1, 8192, 128), fetch_price: 7 })
    == [Machine { ..machine_of(32, 8, 128), fetch_price: 7 }]

  // Eight of these lines don't fit in the default size.
  expect stand_ins_for(machine_of(64, 8, 8192)).is_empty()
}
