import io
import system { FakeDisk }
import ./record { Refused }
import ./testing/db

with Fs, Disk, FileInfo, FileControl = FakeDisk.new()

fn rename_everyone(name: Str) {
  _ = db.apply(List.filled_by(10, i => "put\t{i + 1}\t{name}\tN\t2000-01-01\tElm St\t2000-01-01"))
}

fn names_in(view: Snapshot) -> Set<List<u8>> {
  var names = Set<List<u8>>(), cursor = view.catalog.records.cursor(view.pages)
  while cursor.has_entry() {
    names.add(copy record.Field.name.value_in(cursor.value()))
    cursor.advance(view.pages)
  }

  names
}

test "a snapshot outlasts later commits, and its pages are reused once it's dropped" {
  db.init(page_size: 100)
  rename_everyone("Ada")
  view = db.snapshot()
  for round in 0..5 { rename_everyone("Bo{round}") }
  expect names_in(view).keys() == [copy "Ada".bytes]
  expect names_in(db.snapshot()).keys() == [copy "Bo4".bytes]

  _ = take view
  size = io.open("{db.folder}/pages").size()
  for round in 0..10 { rename_everyone("Cy{round}") }
  expect io.open("{db.folder}/pages").size() == size
}

test "a slow reader holds only the pages of its own snapshot" {
  db.init(page_size: 100)
  rename_everyone("Ada")
  size = io.open("{db.folder}/pages").size()
  view = db.snapshot()
  for round in 0..30 { rename_everyone("B{round}") }
  expect io.open("{db.folder}/pages").size() <= 3 * size
  expect names_in(view).keys() == [copy "Ada".bytes]
}

test "a second init keeps the records, and a lost or damaged state isn't replaced" {
  expect site.open_to_read(db.folder) fails Refused { .. }
  db.init()
  rename_everyone("Ada")
  db.init()
  expect db.snapshot().catalog.record_count == 10

  io.open_to_write("{db.folder}/state").write_at(9, "??")
  expect db.snapshot() fails Damaged { .. }
  io.remove("{db.folder}/state")
  expect db.init() fails Damaged { .. }
}
