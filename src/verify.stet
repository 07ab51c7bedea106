// Checks a snapshot from end to end, and fails at the first thing that's wrong. The records come
// before the indexes, so an index is only reported if they're sound.
import io
import xxh
import ./catch_up { Backlog }
import ./damage { Damaged, IndexDamaged, Spoiled }
import ./definitions { Definition, key_in }
import ./index { Index, Stage }
import ./record
import ./sorter { Merge }
import ./stays
import ./store { Snapshot }
import ./tree { Tree }

// The catch-up files of a snapshot, by their numbers. One that has been lost is left out.
type CatchUpFiles = Map<Size, io.File>

pub fn check(folder: io.Folder) {
  loop {
    view = store.snapshot(folder)
    files = open_catch_up_files(folder, view) else continue
    return check_snapshot(view, files)
  }
}

// A snapshot doesn't keep a catch-up file from being removed, but an open one can still be read.
// Returns none if a build has ended since the snapshot, and its file has gone with it.
fn open_catch_up_files(folder: io.Folder, view: Snapshot) -> CatchUpFiles? {
  var files = CatchUpFiles()
  for backlog in view.catalog.backlogs() {
    files[backlog.file_number] = backlog.open(folder) catch Spoiled(_) {
      in_use = store.snapshot(folder).catalog.backlogs()
      if not in_use.any(each => each.file_number == backlog.file_number) { return none }
      continue
    }
  }

  files
}

fn check_snapshot(view: Snapshot, files: CatchUpFiles) {
  // An index is blamed only once every record has been read.
  claim if fails IndexDamaged(_) { walk_records returned _ and walk_records never failed _ }

  if view.pages.file.size() < view.pages.space.page_count * view.pages.page_size {
    fail Damaged { what: "the file of pages is cut short" }
  }

  check_records(view)
  check_pages(view)
  for name, index in view.catalog.indexes {
    {
      check_entries(view, index, files)
      if index.definition.is_unique { check_duplicates(view, index) }
    } catch Spoiled(spoiled) {
      fail spoiled.in_index(name)
    }
  }
}

fn check_records(view: Snapshot) {
  var count = 0, past_stay_count = 0
  walk_records(view, (key, stored) => {
    past = stays.past_in(stored)
    if past.size > 0 and not stays.are_sound(stays.row_in(stored), past) {
      fail Damaged { what: "record {record.id_in(key)} has a bad past stay" }
    }

    count += 1
    past_stay_count += past.size
  })

  if count != view.catalog.record_count { fail Damaged { what: "the count of records is wrong" } }
  if past_stay_count != view.catalog.past_stay_count {
    fail Damaged { what: "the count of past stays is wrong" }
  }
}

// Each page has to be in one tree, or be free, or be retired. It may be none of those only while a
// dropped index's pages have yet to be found.
fn check_pages(view: Snapshot) {
  space = view.pages.space
  var extents = space.free + space.retired.map(retired => retired.extent)
  extents += view.catalog.records.extents(view.pages) catch Spoiled(spoiled) {
    fail spoiled.in_records()
  }

  for name, index in view.catalog.indexes {
    extents += index.trees().flat_map(tree => tree.extents(view.pages)) catch Spoiled(spoiled) {
      fail spoiled.in_index(name)
    }
  }

  extents.sort_by_int(extent => extent.start)
  var next = 0
  for extent in extents {
    if extent.start < next { fail Damaged { what: "page {extent.start} is used twice" } }
    if extent.start > next and not space.may_have_strays { break }
    next = extent.end
  }

  if next > space.page_count or (next < space.page_count and not space.may_have_strays) {
    fail Damaged { what: "page {next} isn't accounted for" }
  }
}

// With its catch-up file merged in, an index has to have the entries of each record but those that
// its scan will still meet. The entries and the records are in different orders, and comparing sums
// of hashes needs no sort.
fn check_entries(view: Snapshot, index: Index, files: CatchUpFiles) {
  var expected = u64(0), its_entries = List<List<u8>>()
  walk_records(view, (key, stored) => {
    id = record.id_in(key)
    if not index.needs_telling(id) { return }
    index.definition.add_entries(edit its_entries, id, stored)
    while its_entries.pop() is some(entry) { expected = expected +% xxh.xxh64(entry) }
  })

  actual = match index.status {
    :ready(entries) => sum_of_keys(view, entries)
    :building(build) => sum_of_stage(view, build.stage) +% sum_of_waiting(build.backlog, files)
  }

  if actual != expected { fail Spoiled { what: "it doesn't match the records" } }
}

fn sum_of_stage(view: Snapshot, stage: Stage) -> u64 {
  match stage {
    :scanning(_, runs) => {
      var sum = if runs.merging is some((merge, _)) { sum_of_merge(view, merge) } else { u64(0) }
      for run in runs.finished { sum = sum +% sum_of_keys(view, run.tree) }
      sum
    }
    :merging(merge) => sum_of_merge(view, merge)
    :catching_up(entries) => sum_of_keys(view, entries)
  }
}

// Sums what the output will have once the merge is done.
fn sum_of_merge(view: Snapshot, merge: Merge) -> u64 {
  var sum = sum_of_keys(view, merge.output)
  for input in merge.inputs { sum = sum +% sum_of_keys(view, input, merge.resume_at()) }
  sum
}

// An edit only ever adds an entry that's absent, or removes one that's there.
fn sum_of_waiting(backlog: Backlog, files: CatchUpFiles) -> u64 {
  file = files.get(backlog.file_number) else fail backlog.missing()
  var sum = u64(0)
  backlog.for_each_waiting(file, each => {
    sum = if each.value is none { sum -% xxh.xxh64(each.key) } else { sum +% xxh.xxh64(each.key) }
  })

  sum
}

// It reads the keys below `first` too, so that no page goes unchecked.
fn sum_of_keys(view: Snapshot, tree: Tree, first: [u8] = []) -> u64 {
  var sum = u64(0)
  walk(view, tree, (key, _) => if key >= first { sum = sum +% xxh.xxh64(key) })
  sum
}

// The duplicates on record have to be the keys that the merged entries share, but for those that
// the index ignores. An index that's ready has none.
fn check_duplicates(view: Snapshot, index: Index) {
  (merged, on_record) = match index.status {
    :ready(entries) => (entries, Tree {})
    :building(build) => match build.stage {
      :scanning(_, _) => (Tree {}, build.duplicates)
      :merging(merge) => (merge.output, build.duplicates)
      :catching_up(entries) => (entries, build.duplicates)
    }
  }

  if sum_of_duplicates(view, index.definition, merged) != sum_of_keys(view, on_record) {
    fail Spoiled { what: "it's wrong about its duplicates" }
  }
}

fn sum_of_duplicates(view: Snapshot, definition: Definition, entries: Tree) -> u64 {
  var sum = u64(0), key = List<u8>(), holders = 0
  walk(view, entries, (entry, _) => {
    if key_in(entry) != key { (key, holders) = (copy key_in(entry), 0) }
    holders += 1
    if holders == 2 and not definition.ignores(key) { sum = sum +% xxh.xxh64(key) }
  })

  sum
}

fn walk_records<E>(view: Snapshot, visit: fn([u8], [u8]) fails E) {
  walk(view, view.catalog.records, visit) catch Spoiled(spoiled) { fail spoiled.in_records() }
}

// Reading each node tests its checksum.
fn walk<E>(view: Snapshot, tree: Tree, visit: fn([u8], [u8]) fails E) {
  var cursor = tree.cursor(view.pages), previous = List<u8>()
  while cursor.has_entry() {
    if cursor.key() <= previous[..] { fail Spoiled { what: "a tree's keys are out of order" } }
    visit(cursor.key(), cursor.value())
    previous.clear()
    previous.extend(cursor.key())
    cursor.advance(view.pages)
  }
}
