// What the tests in src/scenes share. They run the real main on a simulated machine.
import io
import sim
import server/scenarios { CommandResult, main_host, run_command, start_command, write_file }
import ../main
import ./db { Files }

pub const ada = "Ada\tN1\t1990-12-31\t1 Elm St\t2020-02-29"

// Runs the scene on a machine that has the program, and no registry yet.
pub fn with_machine(scene: fn()) { scenarios.run(main.main, autostart: false, scene) }

// Runs the scene on a registry that holds Ada, as record 1.
pub fn with_registry(scene: fn()) {
  with_machine(() => {
    _ = output_of("init")
    _ = output_of("put 1 Ada N1 1990-12-31 '1 Elm St' 2020-02-29")
    scene()
  })
}

pub fn with_files(files: Files, scene: fn()) {
  with_machine(() => {
    for (name, contents) in files { write_file("registry.db/{name}", contents) }
    scene()
  })
}

// Runs a command that has to succeed, and returns what it printed.
pub fn output_of(arguments: Str, input: Str = "") -> Text {
  result = run_command(arguments, input: input)
  expect (result.exit_code, result.stderr) == (0, "")
  result.stdout
}

// Starts a command, and returns what it printed, which it has to do without being held up.
pub fn output_at_once(arguments: Str) -> Text {
  command = start_command(arguments)
  expect command.wait_for_exit(1s) == 0
  command.stdout()
}

pub fn refusal(reason: Str) -> CommandResult {
  CommandResult { exit_code: 1, stderr: "registry: {reason}\n" }
}

pub fn registry_damage(detail: Str) -> CommandResult {
  CommandResult { exit_code: 4, stderr: "registry: the registry is damaged: {detail}\n" }
}

pub fn index_damage(name: Str, detail: Str) -> CommandResult {
  CommandResult {
    exit_code: 4,
    stderr: "registry: index {name} is damaged: {detail}. Run index drop {name}, which loses no record\n",
  }
}

// The files in a folder of the simulated machine, or none if it isn't there.
pub fn files_in(folder: Path) -> Files? {
  main_host().run_function(() => if io.exists(folder) { db.files(folder) } else { none })
}

// Runs the command, and runs `meanwhile` while that's paused before one of its file operations. The
// test is run again for each of them, or with `once_begun`, for each but the first. The second
// result is none if the command ended before that operation.
pub fn interrupt<T: Owned>(
  command: Str,
  input: Str = "",
  once_begun: Bool = false,
  meanwhile: fn() -> T,
) -> (CommandResult, T?) {
  (first_tried, last_tried) = (if once_begun { 2 } else { 1 }, 110)
  operation = each(first_tried..=last_tried)
  outcome = sim.pause_at_file_operation(
    operation,
    1h,
    () => run_command(command, input: input),
    _ => meanwhile(),
  )

  if operation == last_tried { expect outcome.1 is none }
  outcome
}
