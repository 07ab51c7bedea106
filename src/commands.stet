// What each command does, and what it prints. Each opens the registry at `path` just once.
import io
import tasks
import ./arguments { as_typed }
import ./build
import ./change { Change }
import ./conflicts { Blocked }
import ./definitions { Definition }
import ./feed
import ./index_status
import ./made_up
import ./query
import ./record { Id, Refused, refused }
import ./search
import ./site
import ./sorter { StepSize }
import ./stays { Record }
import ./step_sizer { StepSizer }
import ./store
import ./update
import ./verify

pub fn init(path: Path) { site.make(path).write(here => store.create(here)) }

pub fn change_one(path: Path, id: Id, verb: Str, values: [Text]) {
  texts = values.map(value => as_typed(value))
  action = change.parse_action(verb, texts.map(text => text[..]))
  site.open(path).write(here => {
    if update.apply(here, [Change { id, action }]).refusal is some(refusal) { fail refusal }
  })
}

pub fn apply_input(path: Path, batch_size: feed.BatchSize) {
  var input = io.stdin()
  opened = site.open(path) catch Refused(_) {
    // There's no registry yet, and none is needed until there's some input.
    if input.fill(1) == 0 { return }
    site.open(path)
  }

  opened.write(here => feed.apply_input(here, edit input, batch_size))
}

pub fn print_record(path: Path, id: Id) { print_bytes(record.line(id, read_record(path, id).row)) }

pub fn print_history(path: Path, id: Id) { print_bytes(read_record(path, id).history()) }

fn read_record(path: Path, id: Id) -> Record {
  store.snapshot(site.open_to_read(path)).record(id) else fail refused("there's no record {id}")
}

pub fn print_matches(path: Path, texts: [Text], on: Text?, must_scan: Bool, explains: Bool) {
  // A search never queues for a turn.
  claim never uses io.lock
  claim never uses io.Folder.lock

  // An index is searched in the snapshot, and for the conditions and the day, that it was chosen
  // for.
  claim before search.by_index(view, lookup, conditions, day, _) {
    any search.plan(catalog, planned_for, planned_day) returned chosen {
      identical(catalog, view.catalog)
        and planned_for == conditions
        and planned_day == day
        and chosen == lookup
    }
  }

  conditions = texts.map(text => query.parse_condition(as_typed(text)))
  day = on.map(text => stays.parse_day(text))
  view = store.snapshot(site.open_to_read(path))
  plan = if must_scan { none } else { search.plan(view.catalog, conditions, day) }
  if explains {
    io.print_error(
      if plan is some(lookup) { "by index {lookup.index_name}" } else { "by a full scan" }
    )
  }

  io.with_stdout(add => if plan is some(lookup) {
    search.by_index(view, lookup, conditions, day, (id, row) => add(record.line(id, row)))
  } else {
    search.full_scan(view, conditions, day, (id, row) => add(record.line(id, row)))
  })
}

pub fn create_index(
  path: Path,
  name: Str,
  field_names: [Text],
  is_unique: Bool,
  skips_empty: Bool,
) {
  definition = Definition {
    name: arguments.name_to_save(name),
    fields: field_names.map(each => record.parse_field(each)),
    is_unique,
    skips_empty,
  }

  site.open(path).write(here => build.create(here, definition))
}

// Takes steps until the index is ready or blocked, or `most_steps` have been taken.
pub fn build_index(path: Path, name: Str, step_size: StepSize, most_steps: Size?, pause: Duration) {
  site.open(path).write(here => {
    var sizer = StepSizer(), steps = 0
    loop {
      progress = build.step(here, name, build.Limits { step_size }, sizer)
      steps += 1
      if progress.conflicts is some(found) { fail Blocked { conflicts: found.print() } }
      if progress.index.status is :ready(_) or most_steps == steps {
        return print_line(index_status.describe(progress.index))
      }

      sizer = progress.sizer
      _ = tasks.sleep(pause)
    }
  })
}

pub fn drop_index(path: Path, name: Str) { site.open(path).write(here => build.drop(here, name)) }

pub fn print_status(path: Path) {
  view = store.snapshot(site.open_to_read(path))
  print_line(view.catalog.record_count.with_noun("record", "records"))
  for _, index in view.catalog.indexes { print_line(index_status.describe(index)) }
}

pub fn check(path: Path) {
  verify.check(site.open_to_read(path))
  print_line("ok")
}

pub fn generate(last_id: Id, changes: Size?, seed: Int) {
  var generator = made_up.Generator(seed)
  io.with_stdout(add => if changes is some(count) {
    for _ in 0..count { add(generator.change(last_id)) }
  } else {
    for id in 1..=last_id { add(generator.put(id)) }
  })
}

// Unlike `Console.print`, this fails if the line is lost.
fn print_line(text: Str) { print_bytes("{text}\n") }

fn print_bytes(bytes: [u8]) { io.with_stdout(add => add(bytes)) }
