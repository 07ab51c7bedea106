// The command line, and the exit code for each way that a command can end.
import cli
import io
import ./made_up
import ./record { Id }

// Keeps a population registry, and builds indexes while it stays open.
type Command =
  | generate(last_id: Id, Generate)  // print made-up records with the ids from 1 up, for apply

data Generate {
  changes: Size?,  // print N random changes to those records instead
  seed: Int = 1,   // the same seed gives the same lines
}

Command is cli.Cli

fn generate(last_id: Id, options: Generate) {
  var generator = made_up.Generator(options.seed)
  io.with_stdout(add => if options.changes is some(count) {
    for _ in 0..count { add(generator.change(last_id)) }
  } else {
    for id in 1..=last_id { add(generator.put(id)) }
  })
}

fn main() -> u8 {
  :generate(last_id, options) = cli.read<Command>("registry") catch e { return cli.report(e) }
  generate(last_id, options) catch e { return io.report(4, "registry: {e}") }
  0
}
