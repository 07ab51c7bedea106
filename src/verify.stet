// Checks a snapshot from end to end, and fails with `Damaged` at the first thing that's wrong.
import io
import xxh
import ./index { Definition }
import ./pages { Damaged }
import ./store { Snapshot }
import ./tree { Tree }
import ./record

// The catch-up files of a snapshot, by their numbers.
type CatchUpFiles = Map<Size, io.File>

pub fn check(folder: Path) {
  loop {
    view = store.snapshot(folder)
    files = open_catch_up_files(folder, view) else continue
    return check_snapshot(view, files)
  }
}

// A snapshot doesn't keep a catch-up file from being removed, but an open one can still be read.
// Returns none if a build has ended since the snapshot, and its file has gone with it.
fn open_catch_up_files(folder: Path, view: Snapshot) -> CatchUpFiles? {
  var files = CatchUpFiles()
  for backlog in view.catalog.backlogs() {
    files[backlog.file_number] = backlog.open(folder) catch io.Error { reason: :missing, .. } {
      in_use = store.snapshot(folder).catalog.backlogs()
      if not in_use.any(each => each.file_number == backlog.file_number) { return none }
      fail Damaged { what: "{backlog.file_name()} is missing" }
    }
  }

  files
}

fn check_snapshot(view: Snapshot, files: CatchUpFiles) {
  check_pages(view)
  var count = 0
  walk(view, view.catalog.records, (_, _) => count += 1)
  if count != view.catalog.record_count { fail Damaged { what: "the count of records is wrong" } }

  for _, index in view.catalog.indexes {
    match index.status {
      :ready(entries) => check_index(view, index.definition, entries)
      :building(build) => {
        for tree in index.trees() {
          walk(view, tree, (_, _) => {})
        }

        file = files.get(build.backlog.file_number) else panic("each build's file has been opened")
        build.backlog.for_each_waiting(file, _ => {})
      }
    }
  }
}

// Each page has to be in one tree, or be free, or be retired.
fn check_pages(view: Snapshot) {
  var trees: List<Tree> = [view.catalog.records], extents = copy view.pages.space.free
  for _, index in view.catalog.indexes { trees += index.trees() }
  for retired in view.pages.space.retired { extents.push(retired.extent) }
  for tree in trees {
    extents += tree.blocks(view.pages).map(block => view.pages.extent_of(block))
  }

  extents.sort_by_int(extent => extent.start)
  var next = 0
  for extent in extents {
    if extent.start < next { fail Damaged { what: "page {extent.start} is used twice" } }
    if extent.start > next { break }
    next = extent.end
  }

  if next != view.pages.space.page_count {
    fail Damaged { what: "page {next} isn't accounted for" }
  }
}

// The entries and the records are in different orders. Comparing sums of hashes needs no sort.
fn check_index(view: Snapshot, definition: Definition, entries: Tree) {
  var expected = u64(0), actual = u64(0), last_key = List<u8>()
  walk(view, view.catalog.records, (key, row) => {
    expected = expected +% xxh.xxh64(definition.entry(record.id_in(key), row))
  })

  walk(view, entries, (entry, _) => {
    actual = actual +% xxh.xxh64(entry)
    if definition.is_unique and index.key_in(entry) == last_key {
      fail Damaged { what: "index {definition.name} has a duplicate" }
    }

    last_key = index.key_in(entry)
  })

  if actual != expected {
    fail Damaged { what: "index {definition.name} doesn't match the records" }
  }
}

// Reading each node tests its checksum.
fn walk<E>(view: Snapshot, tree: Tree, visit: fn([u8], [u8]) fails E) {
  var cursor = tree.cursor(view.pages), previous = List<u8>()
  while cursor.has_entry() {
    if cursor.key() <= previous[..] { fail Damaged { what: "a tree's keys are out of order" } }
    visit(cursor.key(), cursor.value())
    previous.clear()
    previous.extend(cursor.key())
    cursor.advance(view.pages)
  }
}
