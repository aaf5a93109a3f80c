// Looks for a cheap order of the fields in each part. A limit makes fields share a part although
// they aren't used together, and their order then decides how many lines a loop fetches.
import parallel
import ./division { Division, Part }
import ./judge { Judge, Scored }
import ./record { FieldId }

const max_fields_for_every_order = 5

// Takes divisions that have been admitted, best first, and returns reorderings of them.
pub fn improve(judging: Judge, divisions: [Division]) -> List<Scored> {
  field_count = judging.declared.fields.size
  if field_count > max_fields_for_every_order or divisions.all(each => each.parts.size > 1) {
    return []
  }

  score_all(judging, every_order(field_count).map(fields => Division { parts: [Part { fields }] }))
}

fn every_order(field_count: Size) -> List<List<FieldId>> {
  var orders: List<List<FieldId>> = [[]]
  ids = List.filled_by(field_count, id => FieldId(id))
  for _ in ids {
    orders = orders.flat_map(order => ids.filter(id => not order.has(id)).map(id => order + [id]))
  }

  orders
}

fn score_all(judging: Judge, divisions: [Division]) -> List<Scored> {
  parallel.map(divisions, each => judging.score(each)).filter_map(each => each)
}
