import io
import system { FakeDisk }
import ./build
import ./change
import ./damage { IndexDamaged }
import ./index { Build, Definition }
import ./pages { Pages }
import ./tree { Edit }
import ./site
import ./update
import ./record

with Fs, Disk, FileInfo, FileControl = FakeDisk.new()

const row = "Ada\tN1\t2000-01-01\tElm St\t2000-01-01"
const mismatch = "it doesn't match the records"

fn make_registry() {
  store.create(site.make("db"))
  _ = update.apply(site.open("db"), [change.parse_line("put\t1\t{row}")])
  build.create(site.open("db"), Definition { name: "home", fields: [:address] })
  for _ in 0..3 {
    _ = build.step(site.open("db"), "home", build.Limits { step_size: 9 })
  }

  check(site.open_to_read("db"))
}

test "an entry that's left under an old key is found" {
  make_registry()
  db = site.open("db")
  var turn = store.begin(db)
  moved = record.Field.address.replace_in(row, "Oak St")
  turn.catalog.records.apply(edit turn.pages, [Edit { key: record.key_of(1), value: moved }])
  turn.commit()
  expect check(site.open_to_read("db")) fails IndexDamaged { name: "home", what: mismatch }
}

// Gives record 1 two past stays, and then stores these lines in their place.
fn replace_past_stays(lines: Str) {
  make_registry()
  moves = ["move\t1\tAsh\t1980-01-01", "move\t1\tOak\t1990-01-01"]
  _ = update.apply(site.open("db"), moves.map(line => change.parse_line(line)))
  check(site.open_to_read("db"))
  db = site.open("db")
  var turn = store.begin(db)
  value = concat([row, "\n", lines, "\n"])
  turn.catalog.records.apply(edit turn.pages, [Edit { key: record.key_of(1), value }])
  turn.commit()
}

test "a past stay that's malformed or out of order is damage to the records" {
  second =
    each("Oak\t1980-01-01", "Oak\t1979-01-01", "Oak\t2000-01-01", "Oak\t1990-02-30", "Oak", "")
  replace_past_stays("Ash\t1980-01-01\n{second}")
  expect check(site.open_to_read("db")) fails Damaged { what: "record 1 has a bad past stay" }
}

test "a past stay that has been lost isn't blamed on an index" {
  replace_past_stays("Ash\t1980-01-01")
  expect check(site.open_to_read("db")) fails Damaged { what: "the count of past stays is wrong" }
}

test "an index that disagrees with a past stay is found" {
  replace_past_stays("Ash\t1980-01-01\nYew\t1990-01-01")
  expect check(site.open_to_read("db")) fails IndexDamaged { name: "home", what: mismatch }
}

test "a page that has leaked, or is in use and retired too, is found" {
  make_registry()
  db = site.open("db")
  var turn = store.begin(db)
  if each(true, false) {
    _ = turn.pages.write([1])
  } else {
    turn.catalog.records.retire(edit turn.pages)
  }

  turn.commit()
  expect check(site.open_to_read("db")) fails Damaged { .. }
}

test "a changed byte is found" {
  make_registry()
  io.open_to_write("db/pages").write_at(12, "?")
  expect check(site.open_to_read("db")) fails Damaged { what: "page 0 has the wrong checksum" }
}

// Has five records, of which 1 and 2 live at one address, and a unique index on that. A step takes
// one entry, so these many steps leave the build in each of its stages.
table Point    | steps: Int | progress: Str {
  scanning     | 1          | "scanning, past id 1 of 5"
  merging_runs | 3          | "scanning, past id 2 of 5, merging its runs, 1 entries written"
  merging      | 15         | "merging, 2 entries written"
  catching_up  | 18         | "merged"
}

fn make_unfinished(point: Point) {
  store.create(site.make("db"))
  for at, address in ["Ash", "Ash", "Elm", "Fir", "Oak"] {
    _ = update.apply(site.open("db"), [
      change.parse_line("put\t{at + 1}\t{row.replace("Elm", address)}"),
    ])
  }

  build.create(site.open("db"), Definition { name: "home", fields: [:address], is_unique: true })
  _ = update.apply(site.open("db"), [change.parse_line("put\t6\t{row.replace("Elm", "Yew")}")])
  for _ in 0..point.steps {
    _ = build.step(site.open("db"), "home", build.Limits { step_size: 1, fan_in: 2 })
  }

  status = store.snapshot(site.open_to_read("db")).catalog.indexes.get("home")?.describe()
  expect status == "unique index home on address: {point.progress}; 1 to catch up"
  check(site.open_to_read("db"))
}

// Commits a change to the build that no command would make.
fn tamper(change_build: fn(edit Build, edit Pages) fails io.Error | Damaged | Spoiled) {
  db = site.open("db")
  var turn = store.begin(db)
  edit home = turn.catalog.indexes.get("home") else panic("the index has been created")
  if edit home.status is :building(unfinished) { change_build(edit unfinished, edit turn.pages) }
  turn.commit()
}

test "at each stage of a build, an entry that's left under an old key is found" {
  make_unfinished(each(Point.all))
  db = site.open("db")
  var turn = store.begin(db)
  moved = record.Field.address.replace_in(row, "Oak St")
  turn.catalog.records.apply(edit turn.pages, [Edit { key: record.key_of(1), value: moved }])
  turn.commit()
  _ = take turn
  expect check(site.open_to_read("db")) fails IndexDamaged { name: "home", what: mismatch }
}

test "a step that skips records, merged entries or catch-up entries is found" {
  make_unfinished(each(Point.all))
  tamper((edit unfinished, edit _pages) => match edit unfinished.stage {
    :scanning(_, runs) if runs.merging?.0.last is not none => if edit runs.merging
        is some(under_way) {
      under_way.0.last = [255]
    }
    :scanning(scan, _) => scan.passed += 1
    :merging(merge) => merge.last = [255]
    :catching_up(_) => {
      _ = unfinished.backlog.take_oldest(io.Folder.open_to_read("db"), 1)
    }
  })

  expect check(site.open_to_read("db")) fails IndexDamaged { name: "home", what: mismatch }
}

test "a duplicate that isn't on record is found, and so is one on record that isn't real" {
  make_unfinished(each(Point.merging, :catching_up))
  wrong = each(
    Edit { key: "Ash St\u{0}".bytes, value: none },
    Edit { key: "Elm St\u{0}".bytes, value: [] },
  )

  tamper((edit unfinished, edit pages) => unfinished.duplicates.apply(edit pages, [wrong]))
  expect check(site.open_to_read("db")) fails IndexDamaged {
    name: "home",
    what: "it's wrong about its duplicates",
  }
}

test "a unique index that was switched on over a duplicate is found" {
  make_unfinished(:catching_up)
  tamper((edit unfinished, edit pages) => {
    replace(edit unfinished.duplicates, Tree {}).retire(edit pages)
  })

  expect build.step(site.open("db"), "home", build.Limits { step_size: 1 }).index.status
    is :ready(_)
  expect check(site.open_to_read("db")) fails IndexDamaged {
    name: "home",
    what: "it's wrong about its duplicates",
  }
}

type Harm = cut | changed | removed

// `at` says how far into the file it is, in 256ths.
fn do_harm(path: Path, harm: Harm, at: u8) {
  file = io.open_to_write(path)
  offset = file.size() * at / 256
  match harm {
    :cut => file.resize(offset)
    :changed => file.write_at(offset, "?")
    :removed => io.remove(path)
  }
}

fn passes<E>(command: fn() fails E) -> Bool {
  command() catch _ { return false }
  true
}

test "whatever has happened to a file, a registry that passes can be updated and built on" (
  point: Point,
  harm: Harm,
  at: u8,
) {
  set_time_limit(120s)
  make_unfinished(point)

  // This leaves free pages at the end of the file.
  long = row.replace("Ada", "a".repeat(40_000))
  for line in ["put\t9\t{long}", "delete\t9"] {
    _ = update.apply(site.open("db"), [change.parse_line(line)])
  }

  do_harm("db/{each(io.list_names("db"))}", harm, at)

  if passes(() => check(site.open_to_read("db"))) {
    expect update.apply(site.open("db"), [change.parse_line("delete\t1")]).saved == 1
    while build.step(site.open("db"), "home", build.Limits { step_size: 9 }).index.status
      is :building(_) {}
    check(site.open_to_read("db"))
    expect store.snapshot(site.open_to_read("db")).catalog.record_count == 5
  }

  if passes(() => store.create(site.make("db"))) {
    expect store.snapshot(site.open_to_read("db")).catalog.record_count >= 5
  }
}
