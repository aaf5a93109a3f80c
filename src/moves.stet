// The small changes that the search makes to a division.
import ./division { Division, Part, Storage }
import ./grouping { Bundle }
import ./record { Record }
import ./trace { Trace }

// Each move is about one bundle, and the part that it's in. A number is another part's position.
pub type Move =
  | split_off         // the bundle gets a part of its own
  | join(Size)        // the bundle goes to the other part
  | merge_into(Size)  // its whole part does
  | store(Storage)    // its part goes behind an index, or comes back

// Moves of a whole part are only offered for one of its bundles, so that they're tried once.
pub fn moves_for(divided: Division, bundle: Bundle) -> List<Move> {
  home = home_of(divided, bundle)
  part = divided.parts[home]
  is_alone = part.fields.size == bundle.fields.size
  leads_part = bundle.fields.has(part.fields[0])
  var moves = List<Move>()
  if not is_alone { moves.push(:split_off) }
  if leads_part { moves.push(:store(:direct)) }
  for at, other in divided.parts {
    if at == home { continue }
    if not is_alone { moves.push(:join(at)) }
    if leads_part {
      moves.push(:merge_into(at))
      if other.storage is :direct { moves.push(:store(:index_beside(other.fields[0]))) }
    }
  }

  if leads_part { moves.push(:store(:index_array)) }
  moves.filter(move => move != :store(part.storage))
}

// The result may have an empty part, until it's tidied.
pub fn apply(take divided: Division, bundle: Bundle, move: Move) -> Division {
  home = home_of(divided, bundle)
  var parts = take divided.parts
  match move {
    :split_off => {
      parts[home].fields.retain(id => not bundle.fields.has(id))
      parts.push(Part { fields: bundle.fields })
    }
    :join(other) => {
      parts[home].fields.retain(id => not bundle.fields.has(id))
      parts[other].fields.extend(bundle.fields)
    }
    :merge_into(other) => {
      moved = replace(edit parts[home].fields, [])
      parts[other].fields.append(moved)
    }
    :store(storage) => parts[home].storage = storage
  }

  Division { parts }
}

// Drops empty parts, and puts the busiest first. In a part, the most aligned fields go first, which
// keeps the padding down.
pub fn tidy(declared: Record, traced: Trace, take divided: Division) -> Division {
  var parts = take divided.parts
  parts.retain(part => not part.fields.is_empty())
  for edit part in parts {
    part.fields.sort_by(id => (-declared.fields[id].shape.align, id))
  }

  parts.sort_by(part => (-part.fields.sum(id => traced.usage[id].accesses()), part.fields[0]))
  Division { parts }
}

fn home_of(divided: Division, bundle: Bundle) -> Size {
  divided.parts.find_where(part => part.fields.has(bundle.fields[0]))
    else panic("every field is in a part")
}
