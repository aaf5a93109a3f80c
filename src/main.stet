// splitter RECORD TRACE
//
// Reads the command line and the two files, and prints the report.
import cli
import cores
import io
import parallel
import settings
import system
import ./addresses
import ./advice { PartLimit, no_limit }
import ./cache { Extent, Geometry, default_cache_bytes, default_line_bytes, default_ways }
import ./declaration
import ./division { Division }
import ./lines
import ./notation
import ./plan
import ./record { Record }
import ./replay { Counts, Machine, Outcome, Price }
import ./report
import ./search { Effort, Search }
import ./trace { Trace }
import ./trace_file
import ./traced_array { RecordCount, TracedArray }
import ./verdict { Finding }

const default_cache = "{default_cache_bytes >> 10}K"

// Divides a record into arrays, so that the loops in a trace fetch less memory.
data Options {
  record: cli.File,  // a C struct, with any `#pragma pin(a, b)`
  trace: cli.FileOrDash,  // lines of `INSTANCE THREAD r|w FIELD...`
  array: Text?,  // TRACE has lines of `[THREAD] L|S|M|I ADDRESS,SIZE` instead
  replay: Text?,  // skip the search, and replay this, as in 'x y | mass | name @x'
  max_parts: Text?,  // recommend at most N parts, not counting an index's own array
  effort: Effort = 1,  // search up to N times as long
  cache: Text = default_cache,  // the size of each thread's cache
  ways: Extent = default_ways,  // the lines in each set
  line: Extent = default_line_bytes,  // the bytes in a line
  fetch_cost: Price = 40,  // the cost of fetching a line, where an access costs 1
  invalidation_cost: Price = 40,  // the cost of taking a line from another thread
}

Options is cli.Cli {
  record as "RECORD",
  trace as "TRACE",
  array as "--array ADDRESS,COUNT",
  replay as "--replay DIVISION",
  max_parts as "--max-parts N",
  cache as "--cache SIZE"
}

table Problem | exit_code: u8 {
  bad_input   | 1
  bad_usage   | 2
  unreadable  | 2
  output_lost | 3
}

data Failure { problem: Problem, message: Text }

fn main() -> u8 {
  follow_command_line() catch e {
    return match e {
      cli.Error(mistake) => cli.report(mistake)
      Failure(failure) =>
        io.report(failure.problem.exit_code, "splitter: {system.unquoted_line(failure.message)}")
    }
  }

  0
}

fn follow_command_line() {
  // If cli printed the help, losing it wouldn't give our exit code.
  options = cli.read<Options>("splitter", prints_help: false) catch e {
    if e.reason is not :help { fail e }
    return print(e.help.map(line => "{line}\n").join(""))
  }

  run(options)
}

fn run(options: Options) {
  // Only a division that the user asked for is shown without keeping all of the advice's rules.
  claim before report.report(declared, traced, machine, original, shown, max_parts) {
    if options.replay is none and shown is :division(outcome) {
      advice.may_be_recommended(declared, traced, outcome.divided, max_parts)
        and advice.full_cost(machine, outcome.counts) < advice.full_cost(machine, original)
    }
  }

  // Nothing better that the search proposed is kept from the user.
  claim before report.report(declared, traced, machine, original, shown, max_parts) {
    counts = shown.outcome()?.counts else original
    (options.replay is not none or Search.propose called)
      and plan.no_proposal_is_cheaper(declared, traced, machine, max_parts, counts)
  }

  // Advice that keeps to the limit without being told of it is shown as it is.
  claim before report.report(_, _, _, original, shown, limit) {
    if options.replay is none {
      advice.choose(max_parts: no_limit) called
        and every advice.choose(max_parts: told) returned free {
          if told == no_limit and (free.better?.divided.parts.size else 1) <= limit {
            original == free.original and shown.outcome() == free.better
          }
        }
    }
  }

  // The report is held to the user's own limit, and the search never shows more parts than that.
  claim before report.report(_, _, _, _, shown, max_parts) {
    last read_max_parts(options.max_parts) returned allowed
      and max_parts == allowed
      and if options.replay is none and shown is :division(outcome) {
        outcome.divided.parts.size <= allowed
      }
  }

  // A division that the user asked for is the one that's shown.
  claim before report.report(_, _, _, _, shown, _) {
    if options.replay is not none {
      last read_division returned given and shown is :division(outcome) and outcome.divided == given
    }
  }

  machine = read_machine(options)
  max_parts = read_max_parts(options.max_parts)
  declared = read_record(options.record)
  given = options.replay.map(text => read_division(declared, text))
  array = options.array.map(text => read_array(declared, text))
  traced = read_trace(declared, array, options.trace)
  (original, finding) = match given {
    some(divided) => replay_beside_original(declared, traced, machine, divided)
    none => plan.advise(declared, traced, machine, max_parts, options.effort, cores.count())
  }

  print(report.report(declared, traced, machine, original, finding, max_parts))
}

fn replay_beside_original(
  declared: Record,
  traced: Trace,
  machine: Machine,
  divided: Division,
) -> (Counts, Finding) {
  (original, counts) = parallel.both_complete(
    () => replay.replay(declared, traced, machine, division.original(declared)),
    () => replay.replay(declared, traced, machine, divided),
  )

  (original, :division(Outcome { divided, counts }))
}

fn print(text: Str) {
  io.write_stdout(text) catch e {
    fail Failure { problem: :output_lost, message: "the output is incomplete: {e}" }
  }
}

fn read_machine(options: Options) -> Machine {
  bytes = parse_cache_size(options.cache)
    else fail Failure { problem: :bad_usage, message: "--cache takes a size such as 32K, up to 1G" }
  geometry = Geometry.of(bytes, options.ways, options.line) else fail Failure {
    problem: :bad_usage,
    message: "--line and the number of sets, --cache / (--ways * --line), must be powers of two",
  }

  Machine {
    geometry,
    fetch_price: options.fetch_cost,
    invalidation_price: options.invalidation_cost,
  }
}

fn parse_cache_size(text: Str) -> Extent? {
  Extent.of(try settings.SizeBase.binary.parse_size(text))
}

fn read_max_parts(text: Str?) -> PartLimit {
  parse_max_parts(text else return no_limit)
    else fail Failure { problem: :bad_usage, message: "--max-parts takes a whole number from 1 up" }
}

fn parse_max_parts(text: Str) -> PartLimit? {
  if text.is_empty() or not text.bytes.all(byte => byte.is_digit()) { return none }

  // A number that's too large for an Int is more parts than any division has.
  PartLimit.of(text.parse_digits(10) else no_limit)
}

fn read_record(file: cli.File) -> Record {
  source = io.read(file.path()) catch e { fail Failure { problem: :unreadable, message: "{e}" } }

  // Only a comment can have bytes that aren't ASCII, so its encoding doesn't matter.
  declaration.parse(source.utf8_lossy().trim_prefix("\u{feff}")) catch e {
    fail Failure { problem: :bad_input, message: "{file.text()}:{e.line}: {e.message}" }
  }
}

fn read_division(declared: Record, text: Str) -> Division {
  notation.parse(declared, text) catch e {
    fail Failure { problem: :bad_usage, message: "--replay: {e.message}" }
  }
}

fn read_array(declared: Record, text: Str) -> TracedArray {
  (start, count) = parse_array(text) else fail Failure {
    problem: :bad_usage,
    message: "--array takes a hexadecimal address and a count from 1 to 2^32, as in 4a2a010,100",
  }

  TracedArray.of(declared, start, count)
    else fail Failure { problem: :bad_usage, message: "--array: the array would pass 2^64" }
}

fn parse_array(text: Str) -> (u64, RecordCount)? {
  (address, some(count)) = text.cut(',') else return none
  (try addresses.parse_address(address), try RecordCount.of(try count.parse_digits(10)))
}

fn read_trace(declared: Record, array: TracedArray?, file: cli.FileOrDash) -> Trace {
  traced = trace_file.read(declared, array, file.path()) catch e {
    fail match e {
      lines.LineError(bad) => Failure {
        problem: :bad_input,
        message: "{file.text()}:{bad.line}: {bad.message}",
      }
      io.Error(reason) => Failure { problem: :unreadable, message: "{reason}" }
    }
  }

  if traced.step_count == 0 and traced.unused is some(unused) {
    reason = if unused.outside + unused.in_padding == 0 {
      "the trace has no loads or stores (Lackey needs --trace-mem=yes)"
    } else {
      "no access touches a field"  // The array's address is probably wrong.
    }

    fail Failure { problem: :bad_input, message: "{file.text()}: {reason}" }
  }

  traced
}
