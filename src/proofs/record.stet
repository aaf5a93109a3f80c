// Why fields with different leaders aren't tied.
part of record

spec fn share_leaders(pins: [List<FieldId>], leaders: [FieldId]) -> Bool {
  every pin in pins {
    every a in pin {
      every b in pin {
        a < leaders.size and b < leaders.size and leaders[a] == leaders[b]
      }
    }
  }
}

// The fields that have a's leader make a group that splits no pin.
proof fn can_be_parted(pins: [List<FieldId>], leaders: List<FieldId>, a: FieldId, b: FieldId) {
  require share_leaders(pins, leaders), a < leaders.size, b < leaders.size, leaders[a] != leaders[b]
  require leaders.size <= 1 << 48
  claim not are_tied(pins, a, b)

  group =
    range_list(0, leaders.size).map(id => FieldId(if leaders[id] == leaders[a] { id } else { a }))
  prove every id in 0..leaders.size {
    if leaders[id] == leaders[a] { group[id] == id }
  }
}
