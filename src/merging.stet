// Has parts share, to bring a division within a limit. These are only starts for the search.
import ./advice { PartLimit }
import ./division { Division }
import ./grouping { any_rivals }
import ./trace { Trace }

// Takes a division whose busiest parts are first, and keeps those. Each of the rest joins the least
// busy one that has no rival of it. Returns none if they all have one.
pub fn fold(traced: Trace, take divided: Division, max_parts: PartLimit) -> Division? {
  if divided.parts.size <= max_parts { return divided }

  // A part may stop being rare, so it's left to the search to put indexes back.
  var parts = take divided.parts
  for edit part in parts { part.storage = :direct }
  for extra in parts.split_off(max_parts) {
    home = try parts.find_last_where(part => not any_rivals(traced, part.fields, extra.fields))
    parts[home].fields.extend(extra.fields)
  }

  Division { parts }
}
