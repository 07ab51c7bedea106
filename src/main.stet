// The command line, and the exit code for each way that a command can end.
import cli
import io
import system { Disk }
import ./commands
import ./conflicts { Blocked }
import ./damage { Damaged, IndexDamaged }
import ./record { Id, Refused }
import ./site { Moved, Site }

// Keeps a population registry, and builds indexes while it stays open.
data Options {
  store: cli.File?,  // the registry's folder, if it isn't ./registry.db
  command: Command,
}

type Command =
  | init  // make an empty registry
  | put(id: Id, values: List<Text>)  // save NAME NATIONAL_ID BORN ADDRESS MOVED_IN as a record
  | set(id: Id, assignments: List<Text>)  // change a record, by FIELD=VALUE
  | delete(id: Id)  // remove a record
  | move(id: Id, address: Text, date: Text)  // add a stay that begins on that day
  | unmove(id: Id, date: Text)  // remove the stay that begins on that day
  | apply(Apply)  // save the put, set, delete, move and unmove lines on standard input
  | get(id: Id)  // print a record
  | history(id: Id)  // print a record's stays, oldest first
  | search(conditions: List<Text>, Search)  // print the records with FIELD=VALUE or DATE=FROM..TO
  | index(IndexCommand)  // create, build or drop an index
  | status  // print the number of records, and each index's progress
  | verify  // check every page, and each index against the records
  | generate(last_id: Id, Generate)  // print made-up records with the ids from 1 up, for apply

type IndexCommand =
  | create(name: Name, fields: FieldNames, Create)  // declare an index on some fields
  | build(name: Name, BuildOptions)                 // take steps until the index is ready
  | drop(name: Name)                                // remove an index, ready or not

type Name = Text where it.size > 0 and it.bytes.all(byte => byte > ' '), "has to be one word"
type Count = Int where 1 <= it <= 1 << 56  // as far as a Size goes
type FieldNames = List<Text> where it.size > 0

data Create {
  unique: Bool,      // no two records may have the same values for the fields
  skip_empty: Bool,  // with --unique, ignore a record while any of the fields is empty in it
} where unique or not skip_empty, "--skip-empty needs --unique"

data BuildOptions {
  steps: Count?,              // stop after N steps
  step_size: Count = 20_000,  // how many index entries a step handles
  pause: Duration = 0s,       // how long to rest between steps
}

data Apply {
  batch: Count = 10_000,  // the most lines that one commit takes
}

data Search {
  on: Text?,      // see each record with the address that it had on this day
  scan: Bool,     // read every record, even if an index could answer
  explain: Bool,  // say on standard error how the search is answered
}

data Generate {
  changes: Size?,  // print N random changes to those records instead
  seed: Int = 1,   // the same seed gives the same lines
}

Search is cli.Cli { on as "--on DATE" }
Options is cli.Cli { store as "-s --store DIR", command as "COMMAND" }

// A path can come to lead to another registry at any moment, so a command reaches its files only
// through the folder that it has opened (rule 10 in NOTES.md). A call earns a place on this list if
// it takes no path, and works on a folder or a file that's already open. Only the first group may
// use the path.
claim never uses files except [
  // These open the folder, or check that the path still leads to it.
  site.make,
  site.open,
  site.open_to_read,
  Site.expect_in_place,

  // These work on that folder, and can't leave it.
  io.Folder.exists,
  io.Folder.list_names,
  io.Folder.lock,
  io.Folder.open,
  io.Folder.open_to_write,
  io.Folder.read,
  io.Folder.remove,
  io.Folder.save,
  io.Folder.sync,

  // These work on a file that's open.
  io.File.into_reader,
  io.File.reader,
  io.File.read_exact,
  io.File.size,
  io.File.sync,
  io.File.write_at,
  io.Reader.fill,
  Disk.is_locked,
  Disk.lock,
  Disk.truncate_and_reopen,
]

fn run(path: Path, command: Command) {
  // A command opens at most one registry.
  claim site.make.calls.size + site.open_to_read.calls.size <= 1
  claim site.open never called or (site.make never called and site.open_to_read never called)
  claim before site.open(_) { site.open never returned _ }

  match command {
    :init => commands.init(path)
    :put(id, values) => commands.change_one(path, id, "put", values)
    :set(id, assignments) => commands.change_one(path, id, "set", assignments)
    :delete(id) => commands.change_one(path, id, "delete", [])
    :move(id, address, date) => commands.change_one(path, id, "move", [address, date])
    :unmove(id, date) => commands.change_one(path, id, "unmove", [date])
    :apply(options) => commands.apply_input(path, options.batch)
    :get(id) => commands.print_record(path, id)
    :history(id) => commands.print_history(path, id)
    :search(conditions, Search { on, scan, explain }) => {
      commands.print_matches(path, conditions, on, must_scan: scan, explains: explain)
    }
    :index(:create(name, fields, Create { unique, skip_empty })) => {
      commands.create_index(path, name, fields, is_unique: unique, skips_empty: skip_empty)
    }
    :index(:build(name, BuildOptions { steps, step_size, pause })) => {
      commands.build_index(path, name, step_size, steps, pause)
    }
    :index(:drop(name)) => commands.drop_index(path, name)
    :status => commands.print_status(path)
    :verify => commands.check(path)
    :generate(last_id, options) => commands.generate(last_id, options.changes, options.seed)
  }
}

fn report(exit_code: u8, message: Str) -> u8 {
  io.report(exit_code, "registry: {system.unquoted_line(message)}")
}

fn main() -> u8 {
  system.private_file_modes()
  options = cli.read<Options>("registry") catch e { return cli.report(e) }
  run(options.store?.path() else "registry.db", options.command) catch failure {
    return match failure {
      Refused(refusal) => report(1, refusal.reason)
      Blocked(blocked) => {
        conflicts = blocked.conflicts.with_noun("conflict", "conflicts")
        report(3, "the index is blocked by {conflicts}: correct the records, and build it again")
      }
      Moved(_) => report(4, "the registry was moved or replaced")
      io.Error(error) => report(4, "{error}")
      Damaged(damage) => report(4, "the registry is damaged: {damage.what}")
      IndexDamaged(IndexDamaged { name, what }) => {
        report(4, "index {name} is damaged: {what}. Run index drop {name}, which loses no record")
      }
    }
  }

  0
}
