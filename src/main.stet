// The command line, and the exit code for each way that a command can end.
import cli
import io
import system { Disk }
import tasks
import ./arguments { as_typed }
import ./build
import ./change { Change }
import ./conflicts { Blocked }
import ./damage { Damaged, IndexDamaged, Spoiled }
import ./definitions { Definition }
import ./feed
import ./index_status
import ./made_up
import ./query
import ./record { Id, Refused, refused }
import ./search
import ./site { Moved, Site }
import ./stays { Record }
import ./step_sizer { StepSizer }
import ./store
import ./update
import ./verify

// Keeps a population registry, and builds indexes while it stays open.
data Options {
  store: cli.File?,  // the registry's folder, if it isn't ./registry.db
  command: Command,
}

type Command =
  | init  // make an empty registry
  | put(id: Id, values: List<Text>)  // save NAME NATIONAL_ID BORN ADDRESS MOVED_IN as a record
  | set(id: Id, assignments: List<Text>)  // change a record, by FIELD=VALUE
  | delete(id: Id)  // remove a record
  | move(id: Id, address: Text, date: Text)  // add a stay that begins on that day
  | unmove(id: Id, date: Text)  // remove the stay that begins on that day
  | apply(Apply)  // save the put, set, delete, move and unmove lines on standard input
  | get(id: Id)  // print a record
  | history(id: Id)  // print a record's stays, oldest first
  | search(conditions: List<Text>, Search)  // print the records with FIELD=VALUE or DATE=FROM..TO
  | index(IndexCommand)  // create, build or drop an index
  | status  // print the number of records, and each index's progress
  | verify  // check every page, and each index against the records
  | generate(last_id: Id, Generate)  // print made-up records with the ids from 1 up, for apply

type IndexCommand =
  | create(name: Name, fields: FieldNames, Create)  // declare an index on some fields
  | build(name: Name, BuildOptions)                 // take steps until the index is ready
  | drop(name: Name)                                // remove an index, ready or not

type Name = Text where it.size > 0 and it.bytes.all(byte => byte > ' '), "has to be one word"
type Count = Int where 1 <= it <= 1 << 56  // as far as a Size goes
type FieldNames = List<Text> where it.size > 0

data Create {
  unique: Bool,      // no two records may have the same values for the fields
  skip_empty: Bool,  // with --unique, ignore a record while any of the fields is empty in it
} where unique or not skip_empty, "--skip-empty needs --unique"

data BuildOptions {
  steps: Count?,              // stop after N steps
  step_size: Count = 20_000,  // how many index entries a step handles
  pause: Duration = 0s,       // how long to rest between steps
}

data Apply {
  batch: Count = 10_000,  // the most lines that one commit takes
}

data Search {
  on: Text?,      // see each record with the address that it had on this day
  scan: Bool,     // read every record, even if an index could answer
  explain: Bool,  // say on standard error how the search is answered
}

data Generate {
  changes: Size?,  // print N random changes to those records instead
  seed: Int = 1,   // the same seed gives the same lines
}

Search is cli.Cli { on as "--on DATE" }
Options is cli.Cli { store as "-s --store DIR", command as "COMMAND" }

fn run(path: Path, command: Command) {
  // A command opens one registry, and reaches its files only through that open folder.
  claim site.make.calls.size + site.open_to_read.calls.size <= 1
  claim site.open never called or (site.make never called and site.open_to_read never called)
  claim before site.open(_) { site.open never returned _ }
  claim never uses files except [
    site.make,
    site.open,
    site.open_to_read,
    Site.expect_in_place,
    io.Folder.exists,
    io.Folder.list_names,
    io.Folder.lock,
    io.Folder.open,
    io.Folder.open_to_write,
    io.Folder.read,
    io.Folder.remove,
    io.Folder.save,
    io.Folder.sync,
    io.File.into_reader,
    io.File.reader,
    io.File.read_exact,
    io.File.size,
    io.File.sync,
    io.File.write_at,
    io.Reader.fill,
    Disk.is_locked,
    Disk.lock,
    Disk.truncate_and_reopen,
  ]

  match command {
    :init => site.make(path).write(here => store.create(here))
    :put(id, values) => change_one(path, id, "put", values)
    :set(id, assignments) => change_one(path, id, "set", assignments)
    :delete(id) => change_one(path, id, "delete", [])
    :move(id, address, date) => change_one(path, id, "move", [address, date])
    :unmove(id, date) => change_one(path, id, "unmove", [date])
    :apply(options) => apply_input(path, options.batch)
    :get(id) => print_bytes(record.line(id, read_record(path, id).row))
    :history(id) => print_bytes(read_record(path, id).history())
    :search(conditions, options) => print_matches(path, conditions, options)
    :index(:create(name, field_names, options)) => {
      definition = Definition {
        name: arguments.name_to_save(name),
        fields: field_names.map(each => record.parse_field(each)),
        is_unique: options.unique,
        skips_empty: options.skip_empty,
      }

      site.open(path).write(here => build.create(here, definition))
    }
    :index(:build(name, options)) => site.open(path).write(here => build_index(here, name, options))
    :index(:drop(name)) => site.open(path).write(here => build.drop(here, name))
    :status => print_status(path)
    :verify => {
      verify.check(site.open_to_read(path))
      print_line("ok")
    }
    :generate(last_id, options) => generate(last_id, options)
  }
}

fn change_one(path: Path, id: Id, verb: Str, values: [Text]) {
  texts = values.map(value => as_typed(value))
  action = change.parse_action(verb, texts.map(text => text[..]))
  site.open(path).write(here => {
    if update.apply(here, [Change { id, action }]).refusal is some(refusal) { fail refusal }
  })
}

fn apply_input(path: Path, batch_size: feed.BatchSize) {
  var input = io.stdin()
  opened = site.open(path) catch Refused(_) {
    // There's no registry yet, and none is needed until there's some input.
    if input.fill(1) == 0 { return }
    site.open(path)
  }

  opened.write(here => feed.apply_input(here, edit input, batch_size))
}

fn read_record(path: Path, id: Id) -> Record {
  view = store.snapshot(site.open_to_read(path))
  {
    var cursor = view.catalog.records.cursor(view.pages)
    if not cursor.find(view.pages, record.key_of(id)) { fail refused("there's no record {id}") }
    stays.decode(cursor.value())
  } catch Spoiled(spoiled) {
    fail spoiled.in_records()
  }
}

fn print_matches(path: Path, texts: [Text], options: Search) {
  // A search never queues for a turn.
  claim never uses io.lock
  claim never uses io.Folder.lock

  // An index is searched in the snapshot, and for the conditions and the day, that it was chosen
  // for.
  claim before search.by_index(view, lookup, conditions, day, _) {
    any search.plan(catalog, planned_for, planned_day) returned chosen {
      identical(catalog, view.catalog)
        and planned_for == conditions
        and planned_day == day
        and chosen == lookup
    }
  }

  conditions = texts.map(text => query.parse_condition(as_typed(text)))
  day = options.on.map(text => stays.parse_day(text))
  view = store.snapshot(site.open_to_read(path))
  plan = if options.scan { none } else { search.plan(view.catalog, conditions, day) }
  if options.explain {
    io.print_error(
      if plan is some(lookup) { "by index {lookup.index_name}" } else { "by a full scan" }
    )
  }

  io.with_stdout(add => if plan is some(lookup) {
    search.by_index(view, lookup, conditions, day, (id, row) => add(record.line(id, row)))
  } else {
    search.full_scan(view, conditions, day, (id, row) => add(record.line(id, row)))
  })
}

fn build_index(here: Site, name: Str, options: BuildOptions) {
  limits = build.Limits { step_size: options.step_size }
  var sizer = StepSizer(), steps = 0
  loop {
    progress = build.step(here, name, limits, sizer)
    steps += 1
    if progress.conflicts is some(found) { fail Blocked { conflicts: found.print() } }
    if progress.index.status is :ready(_) or options.steps == steps {
      return print_line(index_status.describe(progress.index))
    }

    sizer = progress.sizer
    _ = tasks.sleep(options.pause)
  }
}

fn print_status(path: Path) {
  view = store.snapshot(site.open_to_read(path))
  print_line(view.catalog.record_count.with_noun("record", "records"))
  for _, index in view.catalog.indexes { print_line(index_status.describe(index)) }
}

fn generate(last_id: Id, options: Generate) {
  var generator = made_up.Generator(options.seed)
  io.with_stdout(add => if options.changes is some(count) {
    for _ in 0..count { add(generator.change(last_id)) }
  } else {
    for id in 1..=last_id { add(generator.put(id)) }
  })
}

// Unlike `Console.print`, this fails if the line is lost.
fn print_line(text: Str) { print_bytes("{text}\n") }

fn print_bytes(bytes: [u8]) { io.with_stdout(add => add(bytes)) }

fn report(exit_code: u8, message: Str) -> u8 {
  io.report(exit_code, "registry: {system.unquoted_line(message)}")
}

fn main() -> u8 {
  system.private_file_modes()
  options = cli.read<Options>("registry") catch e { return cli.report(e) }
  run(options.store?.path() else "registry.db", options.command) catch failure {
    return match failure {
      Refused(refusal) => report(1, refusal.reason)
      Blocked(blocked) => {
        conflicts = blocked.conflicts.with_noun("conflict", "conflicts")
        report(3, "the index is blocked by {conflicts}: correct the records, and build it again")
      }
      Moved(_) => report(4, "the registry was moved or replaced")
      io.Error(error) => report(4, "{error}")
      Damaged(damage) => report(4, "the registry is damaged: {damage.what}")
      IndexDamaged(IndexDamaged { name, what }) => {
        report(4, "index {name} is damaged: {what}. Run index drop {name}, which loses no record")
      }
    }
  }

  0
}
