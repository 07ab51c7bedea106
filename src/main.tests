// These tests run the real main on a simulated machine.
import server/scenarios { CommandResult, check_all_or_nothing, run_command }
import ./change

const ada = "Ada\tN1\t1990-12-31\t1 Elm St\t2020-02-29"

// Runs a command that has to succeed, and returns what it printed.
fn output_of(arguments: Str, input: Str = "") -> Text {
  result = run_command(arguments, input: input)
  expect (result.exit_code, result.stderr) == (0, "")
  result.stdout
}

fn refusal(reason: Str) -> CommandResult {
  CommandResult { exit_code: 1, stderr: "registry: {reason}\n" }
}

// Runs the scene on a registry that holds Ada, as record 1.
fn with_registry(scene: fn()) {
  scenarios.run(main, autostart: false, () => {
    _ = output_of("init")
    _ = output_of("put 1 Ada N1 1990-12-31 '1 Elm St' 2020-02-29")
    scene()
  })
}

test "a record is saved, changed and removed" with scenarios {
  with_registry(() => {
    expect output_of("get 1") == "1\t{ada}\n"
    _ = output_of("set 1 'address=2 Oak St' moved_in=2027-01-09")
    expect output_of("get 1") == "1\tAda\tN1\t1990-12-31\t2 Oak St\t2027-01-09\n"
    _ = output_of("delete 1")
    expect run_command("get 1") == refusal("there's no record 1")
    expect run_command("set 1 name=Bo") == refusal("there's no record 1")
    expect run_command("get 0").exit_code == 2
    expect run_command("--store other get 1")
      == refusal("there's no registry there: run init first")
  })
}

test "whatever fails, an update is saved whole or not at all" with scenarios {
  with_registry(() => check_all_or_nothing("set 1 name=Bo", reads: ["get 1"]))
}

test "generate prints lines that can be read as changes" with scenarios {
  scenarios.run(main, autostart: false, () => {
    records = run_command("generate 20").stdout.lines().map(line => change.parse_line(line))
    expect records.map(each => Int(each.id)) == List.filled_by(20, i => i + 1)

    changes = run_command("generate 3 --changes 30").stdout
    expect changes.lines().count(line => change.parse_line(line).id <= 3) == 30
    expect changes != run_command("generate 3 --changes 30 --seed 2").stdout
  })
}
