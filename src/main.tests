// These tests run the real main on a simulated machine.
import server/scenarios { CommandResult, run_command }

const ship = "struct Ship \{ float x; char name[120]; float y; };\n#pragma pin(x, y)\n"

fn sweep() -> Text { List.filled_by(64, n => "{n} main r x y\n").join("") }

fn with_tool(scene: fn()) {
  scenarios.run(main, autostart: false, files: [("ship.h", ship), ("sweep", sweep())], scene)
}

fn refusal(exit_code: u8, message: Str) -> CommandResult {
  CommandResult { exit_code, stderr: "splitter: {message}\n" }
}

test "a given division is replayed, from a file or standard input" with scenarios {
  with_tool(() => {
    shown = run_command("ship.h sweep --replay 'x y | name'")
    expect shown.exit_code == 0 and shown.stdout.contains("\nlines fetched         128        8\n")
    expect run_command("ship.h - --replay 'x y | name'", input: sweep()) == shown
  })
}

test "the options choose the cache and the prices" with scenarios {
  with_tool(() => {
    options = "--cache 3K --ways 3 --line 128 --fetch-cost 10 --invalidation-cost 7"
    shown = run_command("ship.h sweep --replay 'x y | name' {options}").stdout
    expect shown.contains("3,072 bytes for each thread, 3-way, with 128-byte lines")
    expect shown.contains("10 * lines fetched + 7 * invalidations")
    expect shown.contains("\ncost                  768      168\n")
  })
}

test "each mistake has its message and exit code" with scenarios {
  with_tool(() => {
    expect run_command("sweep sweep --replay x") == refusal(1, "sweep:1: expected a struct")
    expect run_command("ship.h - --replay 'x y name'", input: "0 t r x\n1 t r z")
      == refusal(1, "-:2: the record has no field z")
    expect run_command("ship.h gone --replay 'x y name'")
      == refusal(2, "\"gone\": no such file or folder")
    expect run_command("ship.h sweep --replay 'x | y name'")
      == refusal(2, "--replay: x and y are pinned together")
    expect run_command("ship.h sweep --replay x --cache 2G")
      == refusal(2, "--cache takes a size such as 32K, up to 1G")
    expect run_command("ship.h sweep --replay x --ways 3") == refusal(
      2,
      "--line and the number of sets, --cache / (--ways * --line), must be powers of two",
    )
  })
}

test "a fresh replay of the recommended division prints the same report" with scenarios {
  with_tool(() => {
    shown = run_command("ship.h sweep")
    expect shown.stdout.ends_with("\nDivision: x y | name\n")
    expect run_command("ship.h sweep --replay 'x y | name'") == shown
  })
}

test "an empty trace gives no reason to divide" with scenarios {
  with_tool(() => {
    shown = run_command("ship.h -", input: "")
    expect shown.exit_code == 0 and shown.stdout.contains("\nKeep the original")
    expect shown.stdout.contains("\nstruct Ship \{\n")
    expect shown.stdout.ends_with("\nDivision: x name y\n")
  })
}
