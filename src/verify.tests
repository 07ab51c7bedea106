import io
import system { FakeDisk }
import ./build
import ./damage { IndexDamaged }
import ./definitions { Definition }
import ./index { Build }
import ./pages { Pages }
import ./testing/db
import ./testing/half_built { Point }
import ./tree { Edit }

with Fs, Disk, FileInfo, FileControl = FakeDisk.new()

const mismatch = "it doesn't match the records"
const under_way: List<Point> = [:scanning, :merging_runs, :merging, :catching_up]

fn make_registry() {
  db.init()
  db.put(1, "Elm St")
  db.create_index(Definition { name: "home", fields: [:address] })
  for _ in 0..3 { _ = db.step("home", build.Limits { step_size: 9 }) }
  db.check()
}

// Stores this as record 1, and tells no index.
fn overwrite_first_record(stored: Str) {
  edits = [Edit { key: record.key_of(1), value: stored.bytes }]
  db.tamper((edit turn) => turn.catalog.records.apply(edit turn.pages, edits))
}

test "an entry that's left under an old key is found" {
  make_registry()
  overwrite_first_record(db.row_of(1, "Oak St"))
  expect db.check() fails IndexDamaged { name: "home", what: mismatch }
}

// Gives record 1 two past stays, and then stores these lines in their place.
fn replace_past_stays(lines: Str) {
  make_registry()
  _ = db.apply(["move\t1\tAsh\t1980-01-01", "move\t1\tOak\t1990-01-01"])
  db.check()
  overwrite_first_record("{db.row_of(1, "Elm St")}\n{lines}\n")
}

test "a past stay that's malformed or out of order is damage to the records" {
  second =
    each("Oak\t1980-01-01", "Oak\t1979-01-01", "Oak\t2000-01-01", "Oak\t1990-02-30", "Oak", "")
  replace_past_stays("Ash\t1980-01-01\n{second}")
  expect db.check() fails Damaged { what: "record 1 has a bad past stay" }
}

test "a past stay that has been lost isn't blamed on an index" {
  replace_past_stays("Ash\t1980-01-01")
  expect db.check() fails Damaged { what: "the count of past stays is wrong" }
}

test "an index that disagrees with a past stay is found" {
  replace_past_stays("Ash\t1980-01-01\nYew\t1990-01-01")
  expect db.check() fails IndexDamaged { name: "home", what: mismatch }
}

test "a page that has leaked, or is in use and retired too, is found" {
  make_registry()
  db.tamper((edit turn) => if each(true, false) {
    _ = turn.pages.write([1])
  } else {
    turn.catalog.records.retire(edit turn.pages)
  })

  expect db.check() fails Damaged { .. }
}

test "a changed byte is found" {
  make_registry()
  io.open_to_write("{db.folder}/pages").write_at(12, "?")
  expect db.check() fails Damaged { what: "page 0 has the wrong checksum" }
}

// Commits a change to the build that no command would make.
fn tamper_with_build(change_build: fn(edit Build, edit Pages) fails io.Error | Damaged | Spoiled) {
  db.tamper((edit turn) => {
    edit home = turn.catalog.indexes.get("home") else panic("the index has been created")
    if edit home.status is :building(unfinished) { change_build(edit unfinished, edit turn.pages) }
  })
}

test "at each stage of a build, a sound registry passes" {
  half_built.make(each(Point.all))
  expect db.check() succeeds
}

test "at each stage of a build, an entry that's left under an old key is found" {
  half_built.make(each(under_way))
  overwrite_first_record(db.row_of(1, "Oak St"))
  expect db.check() fails IndexDamaged { name: "home", what: mismatch }
}

test "a step that skips records, merged entries or catch-up entries is found" {
  half_built.make(each(under_way))
  tamper_with_build((edit unfinished, edit _pages) => match edit unfinished.stage {
    :scanning(_, runs) if runs.merging?.0.last is not none => {
      if edit runs.merging is some(merging) { merging.0.last = [255] }
    }
    :scanning(scan, _) => scan.passed += 1
    :merging(merge) => merge.last = [255]
    :catching_up(_) => {
      _ = unfinished.backlog.take_oldest(io.Folder.open_to_read(db.folder), 1)
    }
  })

  expect db.check() fails IndexDamaged { name: "home", what: mismatch }
}

test "a duplicate that isn't on record is found, and so is one on record that isn't real" {
  half_built.make(each(Point.merging, :catching_up))
  (shared, own) = ("{half_built.address("Ash")}\u{0}", "{half_built.address("Elm")}\u{0}")
  wrong = each(Edit { key: shared.bytes, value: none }, Edit { key: own.bytes, value: [] })

  tamper_with_build((edit unfinished, edit pages) => {
    unfinished.duplicates.apply(edit pages, [wrong])
  })

  expect db.check() fails IndexDamaged { name: "home", what: "it's wrong about its duplicates" }
}

test "a unique index that was switched on over a duplicate is found" {
  half_built.make(:catching_up)
  tamper_with_build((edit unfinished, edit pages) => {
    replace(edit unfinished.duplicates, Tree {}).retire(edit pages)
  })

  expect db.step("home", build.Limits { step_size: 1 }).index.status is :ready(_)
  expect db.check() fails IndexDamaged { name: "home", what: "it's wrong about its duplicates" }
}

type Harm = cut | changed | removed

// `at` says how far into the file it is, in 256ths.
fn do_harm(path: Path, harm: Harm, at: u8) {
  file = io.open_to_write(path)
  offset = file.size() * at / 256
  match harm {
    :cut => file.resize(offset)
    :changed => file.write_at(offset, "?")
    :removed => io.remove(path)
  }
}

fn passes<E>(command: fn() fails E) -> Bool {
  command() catch _ { return false }
  true
}

test "whatever has happened to a file, a registry that passes can be updated and built on" (
  point: Point,
  harm: Harm,
  at: u8,
) {
  set_time_limit(120s)
  half_built.make(point)

  // This leaves free pages at the end of the file.
  long = db.row_of(10, "Elm St").replace("Ada", "a".repeat(40_000))
  for line in ["put\t10\t{long}", "delete\t10"] { db.save(line) }
  view = db.snapshot()
  expect view.pages.space.retired.any(retired => retired.extent.end == view.pages.space.page_count)
  _ = take view

  do_harm("{db.folder}/{each(io.list_names(db.folder))}", harm, at)

  if passes(() => db.check()) {
    db.save("delete\t1")
    db.finish_build("home")
    db.check()
    expect db.snapshot().catalog.record_count == 8
  }

  if passes(() => db.init()) { expect db.snapshot().catalog.record_count >= 8 }
}
