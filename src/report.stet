// Words the results: the parts as C structs, and their counts beside the original's.
import printf
import unicode
import ./advice { Objection, PartLimit, full_cost, may_be_recommended }
import ./division { Division }
import ./layout { Layout, Rows }
import ./notation
import ./record { Record }
import ./replay { Counts, Machine, Outcome, replay }
import ./trace { Trace }
import ./usage { Usage }
import ./verdict { Costs, Finding, Verdict }

const max_named_writers = 3

// Shows the division that was found beside the original, or else the original alone.
pub fn report(
  declared: Record,
  traced: Trace,
  machine: Machine,
  original: Counts,
  finding: Finding,
  max_parts: PartLimit,
) -> Text {
  require traced.usage.size == declared.fields.size

  // Whichever way a division came here, it's sound, and its counts are those of a fresh replay.
  proved require original == replay(declared, traced, machine, division.original(declared))
  proved require if finding is :division(outcome) {
    division.is_sound(outcome.divided, declared)
      and outcome.counts == replay(declared, traced, machine, outcome.divided)
  }

  // The verdict is about what was found, and has its real costs.
  claim verdict_line called
  claim before verdict_line(_, _, decided) {
    match decided {
      :recommended(costs) | :cheaper_but(costs, _) | :dearer(costs) => finding is :division(outcome)
        and costs.original == full_cost(machine, original)
        and costs.divided == full_cost(machine, outcome.counts)
      :same_cost => finding is :division(outcome)
        and full_cost(machine, outcome.counts) == full_cost(machine, original)
      :nothing_cheaper => finding is :nothing_cheaper
      :limit_too_low(limit) => finding is :limit_too_low and limit == max_parts
    }
  }

  // "Recommended" means the same of a user's own division as of the search's.
  claim every verdict_line returned said {
    said.starts_with("Recommended")
      == (finding is :division(outcome)
        and may_be_recommended(declared, traced, outcome.divided, max_parts)
        and full_cost(machine, outcome.counts) < full_cost(machine, original))
  }

  var outcomes: List<Outcome> = [Outcome { divided: division.original(declared), counts: original }]
  if finding is :division(outcome) { outcomes.push(outcome) }
  layouts = outcomes.map(outcome => {
    Layout(declared, traced, outcome.divided, machine.geometry.line_bytes)
  })

  shown = outcomes[outcomes.size - 1].divided
  decided = verdict.decide(declared, traced, machine, original, finding, max_parts)
  var sections: List<Text> = [
    summary(declared, traced, machine, original),
    verdict_line(declared, traced, decided),
  ]

  sections.append(structs(declared, traced, shown, layouts[layouts.size - 1]))
  sections.push(count_table(machine, outcomes, layouts))
  sections.push("Division: {notation.format(declared, shown)}\n")
  sections.join("\n")
}

fn summary(declared: Record, traced: Trace, machine: Machine, counts: Counts) -> Text {
  geometry = machine.geometry
  var lines: List<Text> = [
    "Record: {declared.name}, with {counted(declared.fields.size, "field")}"
      + " in {counted(declared.size(), "byte")}",
    "Trace:  {counted(counts.accesses, "access", "es")}"
      + " to {counted(traced.touched_count, "instance")}"
      + " by {counted(traced.thread_names.size, "thread")}",
    "Cache:  {counted(geometry.lines() * geometry.line_bytes, "byte")} for each thread,"
      + " {geometry.ways}-way, with {geometry.line_bytes}-byte lines",
    "Cost:   accesses + index reads + {machine.fetch_price} * lines fetched"
      + " + {machine.invalidation_price} * invalidations",
  ]

  if traced.unused is some(unused) {
    outside = "{unused.outside.with_commas()} outside the array"
    lines.insert(2, "Unused: {outside}, {unused.in_padding.with_commas()} in padding")
  }

  lines.join("\n") + "\n"
}

fn verdict_line(declared: Record, traced: Trace, decided: Verdict) -> Text {
  claim result.starts_with("Recommended") == (decided is :recommended(_))

  match decided {
    :recommended(costs) => "Recommended: this division costs {difference(costs)} less.\n"
    :cheaper_but(costs, objection) =>
      "Not recommended: this division costs {difference(costs)} less,"
        + " but {explain(declared, traced, objection)}.\n"
    :same_cost => "Not recommended: this division costs the same.\n"
    :dearer(costs) => "Not recommended: this division costs {difference(costs)} more.\n"
    :nothing_cheaper => "Keep the original: no division that was tried costs less.\n"
    :limit_too_low(limit) => "Keep the original: the limit of {limit.with_commas()} is too low"
      + " to separate fields that different threads write.\n"
  }
}

fn explain(declared: Record, traced: Trace, objection: Objection) -> Text {
  fields = declared.fields
  match objection {
    :rivals(a, b) => "different threads write {fields[a].name} and {fields[b].name}"
    :not_rare(part) => {
      touching = Rows(traced, part.fields).count.with_commas()
      "{fields[part.fields[0]].name} is behind an index, in a part that {touching} of"
        + " {counted(traced.touched_count, "instance")} touch"
    }
    :too_many_parts(count, limit) =>
      "it has {counted(count, "part")}, and the limit is {limit.with_commas()}"
  }
}

// As a percentage of the original's cost. It rounds down, so that a saving is never overstated.
fn difference(costs: Costs) -> Text {
  tenths = (costs.divided - costs.original).abs() * 1000 / costs.original
  if tenths == 0 { "under 0.1%" } else { "{tenths / 10}.{tenths % 10}%" }
}

fn structs(declared: Record, traced: Trace, divided: Division, placed: Layout) -> List<Text> {
  hosted = layout.hosted_parts(divided.parts, placed.homes)
  List.filled_by(divided.parts.size, at => {
    part = divided.parts[at]
    var rows = part.fields.map(id => {
      member_row(declared.fields[id].declaration, describe_usage(traced, traced.usage[id]))
    })

    for guest in hosted[at] {
      rows.push(
        member_row(
          "uint32_t {index_name(declared, guest)}",
          "a row of {struct_name(declared, guest)}",
        )
      )
    }

    array = placed.arrays[at]
    found_by = match part.storage {
      :direct => "one for each instance"
      :index_array => "found through a separate array of uint32_t"
      :index_beside(host) =>
        "found through {struct_name(declared, placed.homes[host])}.{index_name(declared, at)}"
    }

    name = if divided.parts.size == 1 {
      free_tag(declared, declared.name)
    } else {
      struct_name(declared, at)
    }

    "// {counted(array.row_count, "row")} of {counted(array.stride, "byte")}, {found_by}\n"
      + "struct {name} \{\n{unicode.format_table(rows, [:left, :left])}};\n"
  })
}

fn member_row(declaration: Str, comment: Str) -> List<Text> { ["  {declaration};", "// {comment}"] }

fn struct_name(declared: Record, part: Int) -> Text {
  free_tag(declared, "{declared.name}_{part + 1}")
}

fn free_tag(declared: Record, take tag: Text) -> Text {
  while declared.other_tags.has(tag) { tag.add("_") }
  tag
}

fn index_name(declared: Record, part: Int) -> Text {
  var name = "index_{part + 1}"
  while declared.fields.any(field => field.name == name) { name.add("_") }
  name
}

fn describe_usage(traced: Trace, usage: Usage) -> Text {
  if usage.accesses() == 0 { return "never touched" }
  if usage.writes == 0 { return counted(usage.reads, "read") }
  writers = usage.writers.list()
  names = if writers.size > max_named_writers {
    counted(writers.size, "thread")
  } else {
    writers.map(thread => printf.replace_control_chars(traced.thread_names[thread])).join(", ")
  }

  "{counted(usage.reads, "read")}, {counted(usage.writes, "write")} ({names})"
}

fn count_table(machine: Machine, outcomes: [Outcome], layouts: [Layout]) -> Text {
  counts = outcomes.map(outcome => outcome.counts)
  headings: List<Text> = ["", "original", "divided"]
  rows: List<List<Text>> = [
    copy headings[..outcomes.size + 1],
    number_row("accesses", counts.map(each => i128(each.accesses))),
    number_row("index reads", counts.map(each => i128(each.index_reads))),
    number_row("lines fetched", counts.map(each => i128(each.fetches))),
    number_row("invalidations", counts.map(each => i128(each.invalidations))),
    number_row("cost", counts.map(each => machine.cost(each))),
    number_row("bytes of memory", layouts.map(placed => i128(placed.bytes))),
  ]

  unicode.format_table(rows, [:left, :right, :right])
}

fn number_row(label: Str, numbers: [i128]) -> List<Text> {
  var row: List<Text> = [label]
  for number in numbers { row.push("{number}".with_commas()) }
  row
}

fn counted(count: Int, noun: Str, plural_ending: Str = "s") -> Text {
  "{count.with_commas()} {noun}{if count == 1 { "" } else { plural_ending }}"
}
