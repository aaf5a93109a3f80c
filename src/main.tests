// Runs the real main on a simulated machine, and reads its reports, for the tests in end_to_end/.
import server/scenarios { CommandResult, run_command }
import ./helpers { Case }

// Runs the tool on a machine that has the header in r.h, and the trace in run.trace. The trace is
// also its standard input, if the command line asks for that.
pub fn run_with(header: Str, text: Str, command_line: Str) -> CommandResult {
  var ran = CommandResult {}
  scenarios.run(main, autostart: false, files: [("r.h", header), ("run.trace", text)], () => {
    ran = run_command(command_line, input: if command_line.words().has("-") { text } else { "" })
  })

  ran
}

pub fn refusal(exit_code: u8, message: Str) -> CommandResult {
  CommandResult { exit_code, stderr: "splitter: {message}\n" }
}

// Runs the tool on a case, with these options as well as those for its machine.
pub fn report_on(case: Case, options: Str = "") -> Text {
  Case { declared, text, machine, .. } = case
  members = declared.fields.map(field => "{field.declaration};\n").join("")
  pins = declared.pins.map(pin => pin.map(id => declared.fields[id].name).join(", "))
  header = "struct R \{\n{members}};\n" + pins.map(pin => "#pragma pin({pin})\n").join("")
  Geometry { sets, ways, line_bytes } = machine.geometry
  cache = "--cache {sets * ways * line_bytes} --ways {ways} --line {line_bytes}"
  prices = "--fetch-cost {machine.fetch_price} --invalidation-cost {machine.invalidation_price}"
  run_with(header, text, "r.h run.trace {cache} {prices} {options}").stdout
}

// Returns the division that the tool prints for a case.
pub fn advice_on(case: Case, options: Str = "") -> Division {
  division_in(report_on(case, options), case.declared)
}

pub fn verdict_in(shown: Str) -> Text { shown.split_text("\n\n").list()[1] }

pub fn division_in(shown: Str, declared: Record) -> Division {
  notation.parse(declared, division_text(shown))
}

// The division has to be the report's last line.
pub fn division_text(shown: Str) -> Text {
  written = after_label(shown, "Division: ")
  expect shown.ends_with("\nDivision: {written}\n")
  written
}

// Returns the rest of the report's line that begins with the label.
pub fn after_label(shown: Str, label: Str) -> Text {
  line = shown.lines().first_where(each => each.starts_with(label)) else panic("no {label}")
  line[label.size..]
}

// Reads the table's last column, which is that of the printed division.
pub fn last_number(shown: Str, label: Str) -> Int {
  number_in(after_label(shown, label).words().last() else "")
}

pub fn last_cost(shown: Str) -> Int { last_number(shown, "cost") }

pub fn number_in(word: Str) -> Int {
  word.replace(",", "").to_int() else panic("{word} isn't a number")
}
